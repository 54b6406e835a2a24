// The languages, their words, and the fixed rules that choose a word for each pair.
import json { Json }
import ./coinage { Coinage, coinages }
import ./family { Pair, Person }
import ./invention { Number, last_number, place_for }
import ./kinship { Age, Generation, Kinship, Likeness, Link, Side, kinship }

pub type Language = nuli | sevani | torru | ishka | invented(Number)
pub Language is Json

// The four, from the easiest to the hardest.
pub const inherited_languages: List<Language> = [:nuli, :sevani, :torru, :ishka]

// From the lowest number to the highest.
pub fn invented_languages() -> List<Language> {
  claim every language: Language { result.has(language) == (language is :invented(_)) }

  all = List.filled_by(last_number, at => Language.invented(at + 1))
  prove every number: Number { all[number - 1] == :invented(number) }
  all
}

pub table Language.label(self) -> Text {
  :nuli             => "Nuli"
  :sevani           => "Sevani"
  :torru            => "Torru"
  :ishka            => "Ishka"
  :invented(number) => "No. {number}"
}

// Each of the baby's great-grandparents, its `keeper`, brought one language to the family.
pub data Origin { keeper: Person, homeland: Text }

pub table Language.origin(self) -> Origin? {
  :nuli        => Origin { keeper: :oda, homeland: "the shore" }
  :sevani      => Origin { keeper: :yeva, homeland: "the river" }
  :torru       => Origin { keeper: :tor, homeland: "the hills" }
  :ishka       => Origin { keeper: :bram, homeland: "the islands" }
  :invented(_) => none
}

pub type Word =
  | nema
  | dalo
  | umbo
  | keki
  | pimi
  | lulo
  | amu
  | sili
  | vetu
  | roko
  | oyo
  | gawa
  | nini
  | maru
  | toba
  | zuzu
  | peli
  | yaka
  | hoke
  | bibi
  | ena
  | osha
  | kuma
  | wiwi
  | tuhe
  | sefo
  | mido
  | invented(Coinage)

pub fn Word.spelling(self) -> Str {
  from constants

  if self is :invented(coinage) { coinage.spelling() } else { @name }
}

pub table Word.language(self) -> Language {
  :nema or :dalo or :umbo or :keki or :pimi or :lulo         => :nuli
  :amu or :sili or :vetu or :roko or :oyo or :gawa or :nini  => :sevani
  :maru or :toba or :zuzu or :peli or :yaka or :hoke or :bibi => :torru
  :ena or :osha or :kuma or :wiwi or :tuhe or :sefo or :mido => :ishka
  :invented(coinage)                                         => :invented(coinage.number)
}

pub fn Language.words(self) -> List<Word> {
  claim every word: Word { result.has(word) == (word.language() == self) }

  match self {
    :nuli => [:nema, :dalo, :umbo, :keki, :pimi, :lulo]
    :sevani => [:amu, :sili, :vetu, :roko, :oyo, :gawa, :nini]
    :torru => [:maru, :toba, :zuzu, :peli, :yaka, :hoke, :bibi]
    :ishka => [:ena, :osha, :kuma, :wiwi, :tuhe, :sefo, :mido]
    :invented(number) => coinages(number).map(coinage => Word.invented(coinage))
  }
}

// Where a word comes among its language's words.
pub fn Word.place(self) -> Size {
  @language().words().find(self) else panic("a word is in its own language")
}

// In each of these tables, the first row that fits gives the word. The compiler checks that the
// rows cover every case, so no pair is ever left without one.

table nuli(generation: Generation, sex: family.Sex, age: Age) -> Word {
  :far_above           | _       | _        => :umbo
  :above               | :female | _        => :nema
  :above               | :male   | _        => :dalo
  :level               | _       | :older   => :keki
  :level               | _       | :younger => :pimi
  :below or :far_below | _       | _        => :lulo
}

table sevani(generation: Generation, link: Link) -> Word {
  _                        | :marriage             => :gawa
  :far_above or :far_below | _                     => :oyo
  :below                   | _                     => :nini
  :above                   | :brothers or :crossed => :vetu
  :above                   | _                     => :amu
  :level                   | :brothers or :crossed => :roko
  :level                   | _                     => :sili
}

table torru(generation: Generation, link: Link, side: Side, likeness: Likeness) -> Word {
  :below or :far_below | _                     | _        | _       => :bibi
  :level               | :crossed or :marriage | _        | _       => :yaka
  :level               | _                     | _        | :alike  => :zuzu
  :level               | _                     | _        | :unlike => :peli
  _                    | _                     | :mothers | :alike  => :maru
  _                    | _                     | :fathers | :alike  => :toba
  _                    | _                     | _        | _       => :hoke
}

table ishka(generation: Generation, link: Link, side: Side, likeness: Likeness, age: Age) -> Word {
  _                | :line or :siblings    | _        | :alike  | _        => :ena
  _                | :line or :siblings    | _        | :unlike | _        => :osha
  _                | :sisters or :brothers | _        | _       | :older   => :kuma
  _                | :sisters or :brothers | _        | _       | :younger => :wiwi
  _                | :crossed              | :fathers | _       | _        => :tuhe
  :above or :below | _                     | _        | _       | _        => :sefo
  _                | _                     | _        | _       | _        => :mido
}

pub fn Language.word_for(self, kin: Kinship) -> Word {
  // Every kinship gets a word, and it's never one from another language.
  claim result.language() == self
  claim never panics

  match self {
    :nuli => nuli(kin.generation, kin.sex, kin.age)
    :sevani => sevani(kin.generation, kin.link)
    :torru => torru(kin.generation, kin.link, kin.side, kin.likeness)
    :ishka => ishka(kin.generation, kin.link, kin.side, kin.likeness, kin.age)
    :invented(number) => :invented(Coinage { number, place: place_for(number, kin) })
  }
}

// What the first of the pair calls the second.
pub fn Language.term(self, pair: Pair) -> Word {
  claim result.language() == self
  claim never panics

  @word_for(kinship(pair))
}

pub fn Word.is_used_for(self, pair: Pair) -> Bool { @language().term(pair) == self }

// Within a language, a pair has exactly one word.
pub proof fn one_word_each(language: Language, pair: Pair, word: Word) {
  claim (word.language() == language and word.is_used_for(pair)) == (word == language.term(pair))
}
