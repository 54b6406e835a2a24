// Every number, as the player meets it: through the judge, the hints and the verses.
import codec
import sha256
import ./rules/answers { defined_by, work_out }
import ./rules/clues { contrasts, examples }
import ./rules/definition { Trait }
import ./rules/family { Pair, Person, all_pairs, baby }
import ./rules/guests { guests }
import ./rules/judge { find_mistake }
import ./rules/language { Language, Word, invented_languages }
import ./rules/standard { find_flaw }
import ./rules/verses { lullaby }
import ./sayings { saying }
import ./sound/score { pronounce, tune }
import ./wording { gift, hue, trait_label }

expect invented_languages().size == 999

test "every number meets the standard, and each of its words is used by 30 pairs that can be asked" {
  set_time_limit(3m)
  askable = all_pairs().filter(pair => pair.speaker != baby)
  for language in invented_languages() {
    words = language.words()
    expect find_flaw(words.size, kin => language.word_for(kin).place()) is none
    terms = askable.map(pair => language.term(pair))
    expect words.all(word => terms.count(term => term == word) >= 30)
  }
}

fn traits_named_in(text: Str) -> List<Trait> {
  names = text.replace("Mind the ", "").replace(" and the ", ",").replace(", the ", ",")
  names.replace(".", "").split(',').list().map(name => {
    Trait.all.first_where(kind => trait_label(kind).lower_ascii() == name) else panic("not a trait")
  })
}

test "a saying names the traits of its word's near misses, and they're enough to define it" {
  set_time_limit(3m)
  for language in invented_languages() {
    var needing_two = 0, mattering = Set<Trait>()
    for word in language.words() {
      named = traits_named_in(saying(word))
      expect Set.of(named) == Set.of(contrasts(word).map(it => it.differs_in))
      meanings = try work_out(word, named)
      expect meanings.size <= 2
        and meanings.all(meaning => meaning.all(piece => named.has(piece.kind())))
      expect find_mistake(defined_by(meanings), word) is none
      expect examples(word).size >= 2
      if meanings.size == 2 { needing_two += 1 }
      for kind in named { mattering.add(kind) }
    }

    expect 1 <= needing_two <= 2 and mattering.size >= 3
  }
}

test "each word has a verse of 1 to 18 guests, who call the baby what it says they do" {
  set_time_limit(2m)
  var replies = 0
  for language in invented_languages() {
    verses = lullaby(language)
    expect verses.map(verse => verse.word()) == language.words()
    expect verses.flat_map(guests).sorted_by(person => Int(person))
      == Person.all.filter(person => person != baby)
    for verse in verses {
      expect 1 <= guests(verse).size <= 18
      [first, second] = verse.lines() else panic("a couplet has two lines")
      expect first.starts_with("Your *{verse.word().spelling()}* ") and not second.has('_')
      said = second.split('*').list().get(1)
      expect said == verse.reply().map(word => word.spelling())
      if said is none { continue }
      replies += 1
      for guest in guests(verse) {
        expect language.term(Pair { speaker: guest, other: baby }).spelling() == said
      }
    }
  }

  expect replies >= 100
}

test "every number has a tune, and its words have colors, sounds and gifts of their own" {
  for language in invented_languages() {
    (words, verses) = (language.words(), lullaby(language))
    expect tune(language).size == 20
    expect Set.of(words.map(hue)).size == words.size
    expect words.all(word => "0123456".contains(hue(word)) and pronounce(word, :mira).size == 2)
    expect verses.all(verse => verses.count(other => gift(other) == gift(verse)) == 1)
  }
}

// If this fails, mend the code and never the fingerprint.
test "every number gives the verses and guests that it gave when it was first released" {
  set_time_limit(2m)
  var all = ""
  for verse in invented_languages().flat_map(lullaby) {
    all.add("{verse.lines().join("/")} {guests(verse).map(person => person.label).join(",")}\n")
  }

  expect codec.hex(sha256.sha256(all))
    == "53e573320272a00fead42a1ddb4cc4f589f40b313961443e3c15addfaaf98f69"
}
