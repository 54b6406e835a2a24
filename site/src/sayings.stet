// The strongest hint at each word's meaning.
import ./rules/clues { contrasts }
import ./rules/definition { Trait }
import ./rules/family { baby }
import ./rules/language { Word }
import ./wording { listed }

pub table saying(word: Word) -> Text {
  :nema        => "Every woman who sits in my mother’s row."
  :dalo        => "Every man who sits in my father’s row."
  :umbo        => "Past our parents, we stop counting."
  :keki        => "In my own row, and here before me."
  :pimi        => "In my own row, and here after me."
  :lulo        => "All the rows below are one lapful."
  :amu         => "I have the two who made me, and whoever two sisters can add to them."
  :sili        => "The children of sisters share one blanket."
  :vetu        => "One row up, where a brother stands between us."
  :roko        => "In my row, where a brother stands between us."
  :oyo         => "Blood that’s two rows off sounds the same from both ends."
  :gawa        => "It took a wedding to bring us together."
  :nini        => "Any child of my blood, one row down."
  :maru        => "Above me in my mother’s house, and made as I am."
  :toba        => "Above me in my father’s house, and made as I am."
  :zuzu        => "In my row and made as I am, unless a crossing or a wedding parts us."
  :peli        => "In my row and not made as I am, unless a crossing or a wedding parts us."
  :yaka        => "In my row, across a sister and a brother, or across a wedding."
  :hoke        => "I bow to those above who aren’t made as I am, and to those of neither house."
  :bibi        => "Whoever is below me, and no more questions."
  :ena         => "My own line and my own hearth, in my own likeness."
  :osha        => "My own line and my own hearth, in the other likeness."
  :kuma        => "Two of a kind between us, and you were born first. Never mind the rows."
  :wiwi        => "Two of a kind between us, and I was born first. Never mind the rows."
  :tuhe        => "Where my father’s side crosses over, all rows are one."
  :sefo        => "A wedding, or a crossing that isn’t my father’s, just one row away."
  :mido        => "A wedding, or a crossing that isn’t my father’s, in my row or far from it."
  :invented(_) => "Mind {traits_to_mind(word)}."
}

// The traits of the word's near misses, as in "the generation and the side".
fn traits_to_mind(word: Word) -> Text {
  near_misses = contrasts(word)
  traits = Trait.all.filter(kind => near_misses.any(it => it.differs_in == kind))
  phrases = traits.map(kind => "the {kind.name}")
  listed(phrases.map(phrase => phrase[..]))
}

// Whose saying it is.
pub fn source_of(word: Word) -> Text {
  if word.language().origin() is some(origin) {
    origin.keeper.label
  } else {
    "{baby.label}’s cousin"
  }
}
