// What's played for a verse or a word, as plain numbers. Times are in seconds, and pitches in
// hertz.
import ../rules/family { Person }
import ../rules/language { Language, Word, inherited_languages }

pub const verse_length = 8s

pub data Note { start: F64, pitch: F64 }

// A note for each syllable of a couplet, in semitones above the keynote.
table melody(language: Language) -> List<Int> {
  :nuli             => [7, 4, 7, 9, 7, 4, 2, 4, 4, 2, 4, 7, 4, 2, 2, 0]
  :sevani           => [0, 3, 5, 7, 10, 7, 5, 7, 7, 5, 3, 5, 3, 2, -2, 0]
  :torru            => [-5, 0, 2, 4, 2, 7, 4, 2, 4, 9, 7, 4, 2, 4, 2, 0]
  :ishka            => [7, 12, 11, 7, 9, 7, 4, 7, 4, 9, 7, 4, 2, -1, 2, 0]
  :invented(number) => melody(inherited_languages[number % 4])
}

const keynote = 523.25
const beat = 0.28

fn raised(pitch: F64, semitones: Int) -> F64 { pitch * (2.0).pow(F64(semitones) / 12.0) }

// The tune rocks short, long, short, long, with a low note under every second long one.
pub fn tune(language: Language) -> List<Note> {
  var notes = List<Note>()
  for i, semitones in melody(language) {
    start = F64(i / 2 * 3 + i % 2) * beat
    notes.push(Note { start, pitch: raised(keynote, semitones) })
    if i % 4 == 3 {
      notes.push(Note { start, pitch: raised(keynote, if i == 7 { -17 } else { -12 }) })
    }
  }

  notes
}

// The two resonances of the mouth that tell one vowel from another.
pub table Vowel | low: F64 | high: F64 {
  a             | 800.0    | 1200.0
  e             | 480.0    | 2000.0
  i             | 300.0    | 2400.0
  o             | 480.0    | 850.0
  u             | 320.0    | 750.0
}

pub const syllable_length = 0.22

pub data Syllable { start: F64, pitch: F64, vowel: Vowel }

fn voice_pitch(person: Person) -> F64 {
  if person.age < 13 { return 400.0 - 8.0 * F64(person.age) }
  (if person.sex == :female { 260.0 } else { 155.0 }) - 0.5 * F64(person.age)
}

// Each word of a language rises or falls by an interval of its own.
pub fn pronounce(word: Word, speaker: Person) -> List<Syllable> {
  interval = [-3, 4, -5, 2, 7, -2, 5][word.place()]
  var syllables = List<Syllable>()
  for letter in word.spelling().chars {
    vowel = Vowel.from_name("{letter}") else continue
    before = syllables.size
    pitch = raised(voice_pitch(speaker), before * interval)
    syllables.push(Syllable { start: F64(before) * syllable_length, pitch, vowel })
  }

  syllables
}

test "a tune ends on its keynote, before its verse does" {
  for language in inherited_languages {
    expect melody(language).size == 16 and melody(language).last() == 0
    expect tune(language).all(note => note.start * 1000.0 < F64(verse_length.ms() - 1000))
  }
}

test "a word is said by its vowels, and higher by a child than by a man" {
  expect pronounce(:umbo, :ida).map(syllable => syllable.vowel) == [:u, :o]
  expect pronounce(:umbo, :ida)[0].pitch > 2.0 * pronounce(:umbo, :tor)[0].pitch
  for word in inherited_languages.flat_map(it => it.words()) {
    expect pronounce(word, :mira).size == 2
  }
}
