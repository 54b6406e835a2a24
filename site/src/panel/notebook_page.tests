import test_tabs { css, open_tab }
import ../rules/language { Language }
import ../test_helpers/player { open_word, pick }
import ../test_helpers/shown { headline, pairs_listed, text_of }

with test_tabs

test "a word's page lists who was heard to say it, latest first and once each" {
  tab = open_tab("/")
  pick(tab, ["Joss", "Pia", "Dov", "Sana", "Pia"])
  open_word(tab, :nema)
  expect pairs_listed(tab) == ["Joss → Sana", "Joss → Pia"]
  expect tab.texts(css(".use .route")) == ["his mother", "his mother’s brother’s wife"]

  tab.click(css(".use", showing: "Sana"))
  expect headline(tab) == "Joss calls Sana nema"

  open_word(tab, :umbo)
  expect tab.count(css(".use")) == 0
  expect text_of(tab, ".nothing").starts_with("You haven’t heard anyone say umbo yet.")
}

test "the word in an answer opens its page" {
  tab = open_tab("/")
  pick(tab, ["Joss", "Dov"])
  tab.click(css(".headline .word"))
  expect pairs_listed(tab) == ["Joss → Dov"]
}

test "each example is a new pair" {
  tab = open_tab("/")
  open_word(tab, :keki)
  tab.click("An example")
  expect headline(tab) == "Oda calls Bram keki"
  tab.click("An example")
  expect pairs_listed(tab) == ["Runa → Ivo", "Oda → Bram"]
}

test "zuzu has twelve examples, and a reload brings no more" {
  set_time_limit(2m)
  tab = open_tab("/")
  tab.click("Torru")
  open_word(tab, :zuzu)
  for _ in 0..12 {
    expect tab.is_enabled("An example")
    tab.click("An example")
  }

  expect tab.is_disabled("An example") and pairs_listed(tab).size == 12
  tab.reload()
  open_word(tab, :zuzu)
  expect tab.is_disabled("An example") and pairs_listed(tab).size == 12
}

test "a near miss names two pairs, and the one thing that parts them" {
  tab = open_tab("/")
  open_word(tab, :keki)
  tab.click("A near miss")

  // Both are sisters speaking of a brother, but only Runa's is older than she is.
  expect text_of(tab, ".hint")
    == "Runa calls Ivo keki, but Vida calls Osk pimi. The only difference is Age."
  expect headline(tab) == "Vida calls Osk pimi"
  expect pairs_listed(tab) == ["Runa → Ivo"]
  tab.click("Runa calls Ivo")
  expect headline(tab) == "Runa calls Ivo keki"

  tab.click("A near miss")
  expect text_of(tab, ".hint")
    == "Oda calls Bram keki, but Dela calls Tor dalo. The only difference is Generation."
}

test "keki's five near misses come round again, and have eight pairs between them" {
  set_time_limit(2m)
  tab = open_tab("/")
  open_word(tab, :keki)
  for other in ["pimi", "dalo", "umbo", "lulo", "nema", "pimi"] {
    tab.click("A near miss")
    expect tab.texts(css(".hint .word")) == ["keki", other]
  }

  expect text_of(tab, ".hint")
    == "Runa calls Ivo keki, but Vida calls Osk pimi. The only difference is Age."
  heard = Language.nuli.words().flat_map(word => {
    open_word(tab, word)
    pairs_listed(tab)
  })

  expect heard.size == 8
}

test "a saying stays with its word" {
  tab = open_tab("/")
  open_word(tab, :umbo)
  tab.click("A saying")
  expect text_of(tab, ".hint") == "Oda says, Past our parents, we stop counting."
  open_word(tab, :keki)
  expect tab.count(css(".hint")) == 0
}
