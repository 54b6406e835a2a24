// What's open in the panel beside the tree.
import ../game
import ../rules/language { Word }

var chosen: Word? = none

// The word whose page the notebook is open at.
pub live word: Word = if @chosen is some(it) and it.language == game.language {
  it
} else {
  game.language.words()[0]
}

pub fn open(wanted: Word) { @chosen = wanted }
