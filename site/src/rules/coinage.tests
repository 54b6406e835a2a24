import codec
import sha256
import ./answers { inherited_words }
import ./family { Person }
import ./language { Language, Word, inherited_languages }

const all_spellings: List<Str> = spellings.flat_map(row => row.map(it => it))

test "every spelling is two plain syllables, and each row has a letter of its own" {
  for row in spellings {
    for word in row {
      expect word.size == 4 and word[0] == row[0][0]
      expect "bdfhklmnprstvyz".has(word[0]) and "aeiou".has(word[1])

      // In English, a last "e" would be silent.
      expect "bdfklmnprstvz".has(word[2]) and "aiou".has(word[3])
    }
  }

  expect Set.of(spellings.map(row => row[0][0])).size == spellings.size
  expect Set.of(all_spellings).size == 15 * 12
}

// All that could be spelled as above, or could begin such a word.
const for_relatives =
  "baba babi bubi dad kid kin mam mom mum nan nono pap pop sib sis son tata yaya"

const rude = "dik fani fap fuk homo kak kok kum kun lez nazi nip paki pedo pis pub put rap tit yid"

test "no spelling is rude, English for a relative, or a word or a name that's in use" {
  in_use = inherited_words.map(word => "{word.spelling()}")
    + Person.all.map(person => "{person.name}")
    + inherited_languages.map(language => "{language.name}")
  for word in all_spellings {
    expect not in_use.has(word)
    for banned in "{for_relatives} {rude}".words() { expect not word.starts_with(banned) }
  }
}

test "a number's six or seven words start with different letters, and have different gifts" {
  for number in 1..=999 {
    words = coinages(number)
    expect words.size == 6 or words.size == 7
    expect Set.of(words.map(word => word.spelling()[0])).size == words.size
    expect Set.of(words.map(word => word.gift())).size == words.size
  }
}

// If this fails, mend the code and never the fingerprint.
test "every number gives the words and gifts that it gave when it was first released" {
  var all = ""
  for number in 1..=999 {
    for word in coinages(number) { all.add("{word.spelling()} {word.gift().name} ") }
  }

  expect codec.hex(sha256.sha256(all))
    == "ff2045548f3e73119932e45a202220bcae4beb3e2b0317f971a931c72babfa91"
}
