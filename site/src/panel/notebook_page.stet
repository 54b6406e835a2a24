// The notebook, which has a page for each word.
import widgets/tabs
import ../game
import ../rules/language { Word }
import ../word_views { WordChip }
import ./desk
import ./evidence { Evidence }
import ./hints { Hints }

pub view NotebookPage() {
  <tabs.Tabs
    id="words"
    class="words"
    aria-label="Words"
    items={game.language.words()}
    selected={desk.word}
    on.select={desk.open(value)}
  >
    view label(word) { <WordChip word={word}/> }
  </tabs.Tabs>
  <tabs.Panel id="words" class="entry">
    <Entry key={desk.word} word={desk.word}/>
  </tabs.Panel>
}

view Entry(word: Word) {
  <div class="scroller">
    <Hints word={word}/>
    <Evidence word={word}/>
  </div>
}
