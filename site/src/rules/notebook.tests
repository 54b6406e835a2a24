import json
import ./answers { defined_by, knowing }
import ./family { all_pairs }
import ./guests { guests }
import ./language { inherited_languages, invented_languages }

test "a pair is noted once, however often it's asked, and the baby says nothing" {
  aunt = Pair { speaker: :bea, other: :zia }
  var notebook = Notebook()
  for pair in [aunt, aunt.reversed(), Pair { speaker: baby, other: :mira }, aunt] {
    notebook.hear(pair)
  }

  expect notebook.heard == [aunt, aunt.reversed()]
}

test "a wrong draft is kept, but isn't accepted" {
  var notebook = Notebook()
  notebook.revise(:nema, defined_by([[:sex(:female)]]))
  expect notebook.submit(:nema) is not none
  expect notebook.draft(:nema) == defined_by([[:sex(:female)]])
  expect not notebook.knows(:nema)
}

test "a blank draft touches a notebook, which is still empty unless that has several meanings" {
  var notebook = Notebook()
  expect notebook.is_untouched() and notebook.is_empty()
  notebook.revise(:nema, defined_by([[]]))
  expect not notebook.is_untouched() and notebook.is_empty()
  notebook.revise(:nema, defined_by([[], []]))
  expect not notebook.is_empty()
}

test "a verse waits for both of its words, and then for the right guests" {
  var early = knowing([:nema])
  expect early.sing(:lamp, guests(:lamp)) == :words_unknown

  var notebook = knowing([:nema, :lulo])
  expect notebook.sing(:lamp, guests(:lamp)[1..]) == :wrong_guests(:missing(1))
  expect notebook.sung == []
  for _ in 0..2 { expect notebook.sing(:lamp, guests(:lamp)) is none }
  expect notebook.sung == [:lamp]
}

test "singing a verse keeps the verses, definitions and pairs from before it" {
  aunt = Pair { speaker: :bea, other: :zia }
  var notebook = knowing([:sili, :roko])
  notebook.hear(aunt)
  for verse in [Verse.drum, :plume] { expect notebook.sing(verse, guests(verse)) is none }
  expect notebook.sung == [:drum, :plume]
  expect notebook.accepted.keys() == [:sili, :roko]
  expect notebook.heard == [aunt]
  expect notebook.arrivals() == [:ash, :tess, :otto, :ida, :suvi, :nils, :lena, :joss, :bea]
}

test "a notebook reads back as it was saved, and one that breaks the rules isn't read" {
  var notebook = knowing([:sili])
  notebook.hear(Pair { speaker: :bea, other: :zia })
  expect notebook.sing(:plume, guests(:plume)) is none
  saved = json.encode(notebook)
  expect json.try_decode<Notebook>(saved) == notebook
  expect json.try_decode<Notebook>(saved.replace("sisters", "brothers")) is none
  expect json.try_decode<Notebook>(saved.replace("plume", "drum")) is none
  expect json.try_decode<Notebook>(saved.replace("zia", "bea")) is none
}

test "a notebook that has heard every pair reads back" {
  var notebook = Notebook()
  for pair in all_pairs() { notebook.hear(pair) }
  expect notebook.heard.size == 45 * 45
  expect json.try_decode<Notebook>(json.encode(notebook)) == notebook
}

test "those who call someone by a word are listed in the order that they were given" {
  notebook = knowing([:keki, :umbo])
  expect notebook.callers(:keki, :oda, Person.all) == [:yeva]
  expect notebook.callers(:keki, :bram, [:tor, :bram, :hal, :oda]) == [:tor, :oda]
  expect notebook.callers(:umbo, :pip, Person.all) == []
}

test "the baby is among the callers only once that word's verse has been sung" {
  var notebook = knowing([:nema, :dalo, :lulo])
  expect notebook.sing(:lamp, guests(:lamp)) is none
  expect notebook.callers(:nema, :mira, [:bea, baby]) == [:bea, baby]
  expect notebook.callers(:dalo, :teo, [:bea, baby]) == [:bea]
}

test "in every language, a defined word's callers are just those who use it and can talk" {
  set_time_limit(2m)
  for i, language in inherited_languages + invented_languages() {
    other = Person.all[i % Person.all.size]
    word = language.term(Pair { speaker: if other == :bea { :ash } else { :bea }, other })
    users = all_pairs().filter(pair => pair.other == other and language.term(pair) == word)
    expect knowing([word]).callers(word, other, Person.all)
      == users.map(pair => pair.speaker).filter(speaker => speaker != baby)
  }
}
