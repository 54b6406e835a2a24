// A right definition of every word, written by hand without the languages' tables. An invented
// word's is worked out from what can be heard. The page has no such list, and judges a definition
// only by the pairs that it picks.
import ./definition { Definition, Piece, Meaning, Trait }
import ./language { Word, inherited_languages }
import ./notebook { Notebook }
import ./standard { heard_by, solve }
import ./verses { lullaby }

pub const inherited_words = inherited_languages.flat_map(language => language.words())
pub const inherited_verses = inherited_languages.flat_map(lullaby)

expect inherited_words.size == 27 and inherited_verses.size == 25

const above: List<Piece> = [:generation(:far_above), :generation(:above)]
const below: List<Piece> = [:generation(:below), :generation(:far_below)]
const one_away: List<Piece> = [:generation(:above), :generation(:below)]
const far_away: List<Piece> = [:generation(:far_above), :generation(:far_below)]
const hearth: List<Piece> = [:link(:line), :link(:siblings)]
const parallel: List<Piece> = [:link(:sisters), :link(:brothers)]
const blood: List<Piece> = hearth + parallel + [:link(:crossed)]
const crossed_elsewhere: List<Piece> = [:link(:crossed), :side(:mothers), :side(:neither)]

pub fn meanings_of(word: Word) -> List<List<Piece>> {
  match word {
    :nema => [[:generation(:above), :sex(:female)]]
    :dalo => [[:generation(:above), :sex(:male)]]
    :umbo => [[:generation(:far_above)]]
    :keki => [[:generation(:level), :age(:older)]]
    :pimi => [[:generation(:level), :age(:younger)]]
    :lulo | :bibi => [below]
    :amu => [[:generation(:above), :link(:line), :link(:sisters)]]
    :sili => [[:generation(:level), :link(:siblings), :link(:sisters)]]
    :vetu => [[:generation(:above), :link(:brothers), :link(:crossed)]]
    :roko => [[:generation(:level), :link(:brothers), :link(:crossed)]]
    :oyo => [far_away + blood]
    :gawa => [[:link(:marriage)]]
    :nini => [blood + [:generation(:below)]]
    :maru => [above + [:side(:mothers), :likeness(:alike)]]
    :toba => [above + [:side(:fathers), :likeness(:alike)]]
    :zuzu => [parallel + [:link(:siblings), :generation(:level), :likeness(:alike)]]
    :peli => [parallel + [:link(:siblings), :generation(:level), :likeness(:unlike)]]
    :yaka => [[:generation(:level), :link(:crossed), :link(:marriage)]]
    :hoke => [above + [:likeness(:unlike)], above + [:side(:neither)]]
    :ena => [hearth + [:likeness(:alike)]]
    :osha => [hearth + [:likeness(:unlike)]]
    :kuma => [parallel + [:age(:older)]]
    :wiwi => [parallel + [:age(:younger)]]
    :tuhe => [[:link(:crossed), :side(:fathers)]]
    :sefo => [one_away + [:link(:marriage)], one_away + crossed_elsewhere]
    :mido => [
      far_away + [:generation(:level), :link(:marriage)],
      far_away + crossed_elsewhere + [:generation(:level)],
    ]
    :invented(_) => work_out(word, Trait.all) else panic("every word can be defined")
  }
}

// Returns none if it would take other traits, or more than two meanings.
pub fn work_out(word: Word, traits: [Trait]) -> List<List<Piece>>? {
  solve(heard_by(kin => if word.language().word_for(kin) == word { 0 } else { 1 }), 0, traits)
}

pub fn defined_by(meanings: [List<Piece>]) -> Definition {
  Definition { meanings: meanings.map(pieces => Meaning { pieces }) }
}

pub fn answer(word: Word) -> Definition { defined_by(meanings_of(word)) }

// A notebook in which these words have been defined.
pub fn knowing(words: [Word]) -> Notebook {
  var notebook = Notebook()
  for word in words {
    notebook.revise(word, answer(word))
    expect notebook.submit(word) is none
  }

  notebook
}
