// The notebook, which has a page for each word.
import icons { Icon }
import widgets/tabs
import ../dictionary { definition_in_english }
import ../game
import ../rules/definition { Definition }
import ../rules/language { Word }
import ../rules/verses { Verse, lullaby }
import ../sayings { saying, source_of }
import ../scene
import ../word_views { WordChip }
import ../wording { hue }
import ./desk
import ./editor { Editor }
import ./evidence { Evidence }
import ./hints { Hints }
import ./verdict { Verdict }

pub view NotebookPage() {
  <tabs.Tabs
    id="words"
    class="words"
    aria-label="Words"
    items={game.language.words()}
    selected={desk.word}
    on.select={desk.open(value)}
  >
    view label(word) {
      <WordChip word={word}/>
      if game.notebook.knows(word) {
        <Icon name={icons.check} class="tick" aria-label="defined"/>
      }
    }
  </tabs.Tabs>
  <tabs.Panel id="words" class="entry">
    <Entry key={desk.word} word={desk.word}/>
  </tabs.Panel>
}

view Entry(word: Word) {
  var wanted: Size = 0

  // The meaning that was open may have been removed, here or in another tab.
  live open: Size = min(@wanted, game.notebook.draft(word).meanings.size - 1)

  if game.notebook.accepted.get(word) is some(definition) {
    <div class="scroller">
      <Defined word={word} definition={definition}/>
      if not game.notebook.evidence(word).is_empty() { <Evidence word={word}/> }
    </div>
  } else {
    <div class="scroller">
      <Hints word={word}/>
      <Evidence word={word}/>
      <Editor word={word} open={@open} on.open={@wanted = value}/>
    </div>
    <Verdict word={word} open={@open}/>
  }
}

view Defined(word: Word, definition: Definition) {
  live next = word.language().words().first_where(other => not game.notebook.knows(other))

  live ready = lullaby(word.language())
    .first_where(verse => verse.words().has(word) and game.notebook.can_gather(verse))

  <article class="defined" id="defined" tabindex="-1" data-hue={hue(word)}>
    <h2>{word.spelling()}</h2>
    <p class="accepted">"{definition_in_english(definition)}."</p>
    <p class="saying"><q>{saying(word)}</q> " — {source_of(word)}"</p>
    <p class="note">
      "That’s exactly right. The tree now shows this word wherever the speaker would use it."
    </p>
    <div class="row">
      if @ready is some(verse) {
        <button class="primary" on.click={scene.gather(verse)}>
          "Bring her {verse.word().spelling()}"
        </button>
      }
      if @next is some(other) {
        <button on.click={desk.open(other)}>"Go on to {other.spelling()}"</button>
      }
    </div>
  </article>
}
