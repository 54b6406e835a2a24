import ./answers { inherited_verses, inherited_words }
import ./language { Language, Word, inherited_languages }
import ./verses { lullaby }

test "the guests of a verse are those whom the baby calls by its word" {
  expect guests(:milk) == [:lev, :cora, :sana, :zia, :mira, :teo]
  expect guests(:plume) == [:lena, :joss, :bea]
  expect guests(:key) == [:yeva, :dela, :vida, :wen, :noor, :hana, :edda]
  expect guests(:breeze) == [:vida, :hana, :suvi, :nils, :remy, :lark]
}

test "a lullaby names every relative exactly once, and has no empty verse" {
  for language in inherited_languages {
    expect lullaby(language).all(verse => not guests(verse).is_empty())
    expect lullaby(language).flat_map(guests).sorted_by(person => Int(person))
      == Person.all.filter(person => person != baby)
  }
}

test "each verse's guests do call the baby what it says they do" {
  for verse in inherited_verses {
    reply = verse.reply() else continue
    for guest in guests(verse) {
      expect reply.is_used_for(Pair { speaker: guest, other: baby })
    }
  }
}

test "a verse's lines have just its own words, and every word is in some verse" {
  var sung = Set<Text>()
  for verse in inherited_verses {
    expect verse.lines().size == 2
    parts = verse.lines().join(" ").split('*').list().map(part => "{part}")
    marked = parts.chunks(2).filter_map(chunk => chunk.get(1))
    expect marked
      == [some(verse.word()), verse.reply()].filter_map(word => word.map(it => "{it.spelling()}"))
    for word in marked { sung.add(word) }
  }

  expect inherited_words.all(word => sung.has(word.spelling()))
}

test "only exactly the right guests will do" {
  expect objection_to(:plume, [:bea, :lena, :joss]) is none
  expect objection_to(:plume, []) == :missing(3)
  expect objection_to(:plume, [:bea, :bea, :bea]) == :missing(2)
  expect objection_to(:plume, [:bea, :gus, :lena, :joss]) == :uninvited(:gus)
  expect objection_to(:plume, [:bea, :una, :lena, :joss]) == :uninvited(:una)
}
