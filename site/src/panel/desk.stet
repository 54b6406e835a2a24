// What's open in the panel beside the tree.
import ../game
import ../rules/clues { can_be_asked }
import ../rules/definition { Definition }
import ../rules/family { Pair }
import ../rules/kinship { kinship }
import ../rules/language { Word }

pub table Leaf | label: Str {
  lullaby      | "Lullaby"
  notebook     | "Notebook"
}

pub var leaf = Leaf.lullaby
var chosen: Word? = none

// The word whose page the notebook is open at.
pub live word: Word = if @chosen is some(it) and it.language() == game.language {
  it
} else {
  game.language.words()[0]
}

pub fn turn_to(wanted: Leaf) { @leaf = wanted }

pub fn open(wanted: Word) {
  @chosen = wanted
  @leaf = :notebook

  // On a narrow screen the panel is below the tree, and may be out of sight.
  Window.scroll_to("panel")
}

// The definition that's being written, if one is.
pub live draft: Definition? = if @leaf != :notebook or game.notebook.knows(@word) {
  none
} else {
  game.notebook.draft(@word)
}

// Whether the tree should ring this pair. It doesn't for the baby, or it would do the verses' work.
pub fn is_previewed(pair: Pair) -> Bool {
  definition = @draft else return false
  can_be_asked(pair) and definition.picks(kinship(pair))
}
