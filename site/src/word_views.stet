// The words of a language, wherever they appear in English text.
import ./dictionary { definition_in_english }
import ./game
import ./panel/desk
import ./rules/family { Pair }
import ./rules/language { Word }
import ./rules/verses { Verse }
import ./scene
import ./wording { hue }

pub view WordChip(word: Word) {
  <span class="word" data-hue={hue(word)}>{word.spelling()}</span>
}

// A word that opens its page of the notebook.
pub view WordLink(word: Word) {
  <button
    class="plain word"
    data-hue={hue(word)}
    aria-description="Opens it in the notebook"
    on.click={desk.open(word)}
  >
    {word.spelling()}
  </button>
}

// As in "dalo: anyone who is one generation above me, and male."
pub view DefinitionLine(word: Word) {
  <i>{word.spelling()}</i>
  ": {definition_in_english(game.notebook.draft(word))}."
}

// As in "Lev calls Runa nema", with a link that asks the pair in the tree.
pub view PairLink(pair: Pair) {
  <button class="link" on.click={scene.ask(pair)}>
    "{pair.speaker.label} calls {pair.other.label}"
  </button>
  " " <WordChip word={game.language.term(pair)}/>
}

pub view Lines(verse: Verse) {
  for line in verse.lines() {
    <span class="line">
      // Every second part of a line was between asterisks.
      for i, part in line.split('*').list() key i {
        if i % 2 == 1 and verse.words().first_where(it => it.spelling() == part) is some(word) {
          <WordLink word={word}/>
        } else {
          {part}
        }
      }
    </span>
  }
}
