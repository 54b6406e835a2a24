// The family: who is in it, who is married to whom, and whose children they are.
import json { Json }

pub table Sex | subject: Str | object: Str | possessive: Str {
  female      | "she"        | "her"       | "her"
  male        | "he"         | "him"       | "his"
}

// The ages are chosen so that generation and age come apart. Lena is older than her aunt Zia, and
// Fia than her grandmother's cousin Cora. clues.tests says if a change leaves a distinction
// unshown.
pub table Person | label: Str | sex: Sex | age: Int {
  oda            | "Oda"      | :female  | 95
  bram           | "Bram"     | :male    | 97
  yeva           | "Yeva"     | :female  | 94
  tor            | "Tor"      | :male    | 96
  hal            | "Hal"      | :male    | 56
  runa           | "Runa"     | :female  | 52
  ivo            | "Ivo"      | :male    | 76
  gret           | "Gret"     | :female  | 73
  anso           | "Anso"     | :male    | 75
  dela           | "Dela"     | :female  | 71
  osk            | "Osk"      | :male    | 72
  vida           | "Vida"     | :female  | 74
  jory           | "Jory"     | :male    | 66
  wen            | "Wen"      | :female  | 64
  lev            | "Lev"      | :male    | 26
  cora           | "Cora"     | :female  | 10
  dov            | "Dov"      | :male    | 55
  sana           | "Sana"     | :female  | 53
  pia            | "Pia"      | :female  | 42
  rafe           | "Rafe"     | :male    | 45
  zia            | "Zia"      | :female  | 29
  mira           | "Mira"     | :female  | 34
  teo            | "Teo"      | :male    | 36
  emil           | "Emil"     | :male    | 44
  noor           | "Noor"     | :female  | 40
  kit            | "Kit"      | :male    | 28
  hana           | "Hana"     | :female  | 51
  cal            | "Cal"      | :male    | 54
  edda           | "Edda"     | :female  | 38
  finn           | "Finn"     | :male    | 33
  gus            | "Gus"      | :male    | 32
  lena           | "Lena"     | :female  | 31
  joss           | "Joss"     | :male    | 24
  bea            | "Bea"      | :female  | 16
  ash            | "Ash"      | :male    | 19
  tess           | "Tess"     | :female  | 17
  una            | "Una"      | :female  | 0
  otto           | "Otto"     | :male    | 9
  ida            | "Ida"      | :female  | 3
  suvi           | "Suvi"     | :female  | 22
  nils           | "Nils"     | :male    | 30
  eve            | "Eve"      | :female  | 27
  fia            | "Fia"      | :female  | 11
  pip            | "Pip"      | :male    | 5
  remy           | "Remy"     | :male    | 6
  lark           | "Lark"     | :female  | 7
}

// Of any two people, one is the older.
claim every a: Person {
  every b: Person { a == b or a.age != b.age }
}

pub const baby = Person.una

pub data Household { mother: Person, father: Person, children: List<Person> }

pub const households: List<Household> = [
  Household { mother: :oda, father: :bram, children: [:runa, :ivo, :gret] },
  Household { mother: :yeva, father: :tor, children: [:osk, :vida, :jory] },
  Household { mother: :runa, father: :hal, children: [:lev, :cora] },
  Household { mother: :gret, father: :anso, children: [:sana, :rafe, :zia, :mira] },
  Household { mother: :dela, father: :osk, children: [:teo, :emil, :kit, :hana] },
  Household { mother: :wen, father: :jory, children: [:edda, :finn] },
  Household { mother: :sana, father: :dov, children: [:lena, :joss, :bea] },
  Household { mother: :pia, father: :rafe, children: [:ash, :tess] },
  Household { mother: :mira, father: :teo, children: [:una] },
  Household { mother: :noor, father: :emil, children: [:otto, :ida] },
  Household { mother: :hana, father: :cal, children: [:suvi, :nils] },
  Household { mother: :lena, father: :gus, children: [:fia, :pip] },
  Household { mother: :eve, father: :nils, children: [:remy, :lark] },
]

// The household that someone was born into, unless they're a founder or married in.
pub fn birth_home(person: Person) -> Household? {
  households.first_where(home => home.children.has(person))
}

// Two different people, in order. The question is always what `speaker` calls `other`.
pub data Pair { speaker: Person, other: Person } where speaker != other
Pair is Json

pub fn pair_of(speaker: Person, other: Person) -> Pair? {
  if speaker == other { none } else { Pair { speaker, other } }
}

pub fn Pair.reversed(self) -> Pair { Pair { speaker: @other, other: @speaker } }

pub fn all_pairs() -> List<Pair> {
  claim every pair: Pair { result.has(pair) }

  var pairs = List<Pair>()
  for row, speaker in Person.all {
    invariant every pair: Pair { Int(pair.speaker) >= row or pairs.has(pair) }

    for column, other in Person.all {
      invariant every pair: Pair {
        pair.speaker != speaker or Int(pair.other) >= column or pairs.has(pair)
      }

      if speaker != other { pairs.push(Pair { speaker, other }) }
    }
  }

  pairs
}
