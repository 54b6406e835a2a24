// The four languages, their words, and the fixed rules that choose a word for each pair.
import ./family { Pair, Person }
import ./kinship { Age, Generation, Kinship, Likeness, Link, Side, kinship }

// Each of the baby's great-grandparents, its `keeper`, brought one language to the family. They're
// listed from the easiest to the hardest.
pub table Language | label: Str | keeper: Person | homeland: Str {
  nuli             | "Nuli"     | :oda           | "the shore"
  sevani           | "Sevani"   | :yeva          | "the river"
  torru            | "Torru"    | :tor           | "the hills"
  ishka            | "Ishka"    | :bram          | "the islands"
}

// A word's name is its spelling, and its `saying` is a hint at its meaning.
pub table Word | language: Language | saying: Str {
  nema         | :nuli              | "Every woman who sits in my mother’s row."
  dalo         | :nuli              | "Every man who sits in my father’s row."
  umbo         | :nuli              | "Past our parents, we stop counting."
  keki         | :nuli              | "In my own row, and here before me."
  pimi         | :nuli              | "In my own row, and here after me."
  lulo         | :nuli              | "All the rows below are one lapful."
  amu          | :sevani            | "I have the two who made me, and whoever two sisters can add to them."
  sili         | :sevani            | "The children of sisters share one blanket."
  vetu         | :sevani            | "One row up, where a brother stands between us."
  roko         | :sevani            | "In my row, where a brother stands between us."
  oyo          | :sevani            | "Blood that’s two rows off sounds the same from both ends."
  gawa         | :sevani            | "It took a wedding to bring us together."
  nini         | :sevani            | "Any child of my blood, one row down."
  maru         | :torru             | "Above me in my mother’s house, and made as I am."
  toba         | :torru             | "Above me in my father’s house, and made as I am."
  zuzu         | :torru             | "In my row and made as I am, unless a crossing or a wedding parts us."
  peli         | :torru             | "In my row and not made as I am, unless a crossing or a wedding parts us."
  yaka         | :torru             | "In my row, across a sister and a brother, or across a wedding."
  hoke         | :torru             | "I bow to those above who aren’t made as I am, and to those of neither house."
  bibi         | :torru             | "Whoever is below me, and no more questions."
  ena          | :ishka             | "My own line and my own hearth, in my own likeness."
  osha         | :ishka             | "My own line and my own hearth, in the other likeness."
  kuma         | :ishka             | "Two of a kind between us, and you were born first. Never mind the rows."
  wiwi         | :ishka             | "Two of a kind between us, and I was born first. Never mind the rows."
  tuhe         | :ishka             | "Where my father’s side crosses over, all rows are one."
  sefo         | :ishka             | "A wedding, or a crossing that isn’t my father’s, just one row away."
  mido         | :ishka             | "A wedding, or a crossing that isn’t my father’s, in my row or far from it."
}

pub fn Language.words(self) -> List<Word> { Word.all.filter(word => word.language == self) }

// Where a word comes among its language's words.
pub fn Word.place(self) -> Size {
  @language.words().find(self) else panic("a word is in its own language")
}

// In each of these tables, the first row that fits gives the word. The compiler checks that the
// rows cover every case, so no pair is ever left without one.

table nuli(generation: Generation, sex: family.Sex, age: Age) -> Word {
  :far_above           | _       | _        => :umbo
  :above               | :female | _        => :nema
  :above               | :male   | _        => :dalo
  :level               | _       | :older   => :keki
  :level               | _       | :younger => :pimi
  :below or :far_below | _       | _        => :lulo
}

table sevani(generation: Generation, link: Link) -> Word {
  _                        | :marriage             => :gawa
  :far_above or :far_below | _                     => :oyo
  :below                   | _                     => :nini
  :above                   | :brothers or :crossed => :vetu
  :above                   | _                     => :amu
  :level                   | :brothers or :crossed => :roko
  :level                   | _                     => :sili
}

table torru(generation: Generation, link: Link, side: Side, likeness: Likeness) -> Word {
  :below or :far_below | _                     | _        | _       => :bibi
  :level               | :crossed or :marriage | _        | _       => :yaka
  :level               | _                     | _        | :alike  => :zuzu
  :level               | _                     | _        | :unlike => :peli
  _                    | _                     | :mothers | :alike  => :maru
  _                    | _                     | :fathers | :alike  => :toba
  _                    | _                     | _        | _       => :hoke
}

table ishka(generation: Generation, link: Link, side: Side, likeness: Likeness, age: Age) -> Word {
  _                | :line or :siblings    | _        | :alike  | _        => :ena
  _                | :line or :siblings    | _        | :unlike | _        => :osha
  _                | :sisters or :brothers | _        | _       | :older   => :kuma
  _                | :sisters or :brothers | _        | _       | :younger => :wiwi
  _                | :crossed              | :fathers | _       | _        => :tuhe
  :above or :below | _                     | _        | _       | _        => :sefo
  _                | _                     | _        | _       | _        => :mido
}

pub fn Language.word_for(self, kin: Kinship) -> Word {
  // Every kinship gets a word, and it's never one from another language.
  claim result.language == self
  claim never panics

  match self {
    :nuli => nuli(kin.generation, kin.sex, kin.age)
    :sevani => sevani(kin.generation, kin.link)
    :torru => torru(kin.generation, kin.link, kin.side, kin.likeness)
    :ishka => ishka(kin.generation, kin.link, kin.side, kin.likeness, kin.age)
  }
}

// What the first of the pair calls the second.
pub fn Language.term(self, pair: Pair) -> Word {
  claim result.language == self
  claim never panics

  @word_for(kinship(pair))
}

pub fn Word.is_used_for(self, pair: Pair) -> Bool { @language.term(pair) == self }

// Within a language, a pair has exactly one word.
pub proof fn one_word_each(language: Language, pair: Pair, word: Word) {
  claim (word.language == language and word.is_used_for(pair)) == (word == language.term(pair))
}
