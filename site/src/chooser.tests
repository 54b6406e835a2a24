import json
import test_tabs { BrowserTab, css, open_tab }
import ./rules/family { Pair }
import ./rules/language { inherited_languages, invented_languages }
import ./rules/progress { Progress }
import ./test_helpers/player { define, more, open_number, open_word, pick, sing, turn_to }
import ./test_helpers/saves { nearly_finished, opened_with, save_key }
import ./test_helpers/shown {
  headline, language_shown, pieces_pressed, tallies, text_of, who_is_tagged,
}

with test_tabs

test read_number {
  "1"                            => 1
  "999"                          => 999
  " 007 "                        => 7
  "\u{a0}12\t"                   => 12
  "0000000000000000000000000417" => 417
  "18446744073709551617"         => none
  "+7"                           => none
  "4 17"                         => none
  "1e2"                          => none
  "4.0"                          => none
  "000"                          => none
}

fn numbers_listed(tab: BrowserTab) -> List<Text> {
  tab.click(css(more))
  found = tab.texts(css(".chooser li"))
  tab.click("Close")
  found
}

test "only a whole number from 1 to 999 opens a language" {
  tab = open_tab("/")
  tab.click("More")
  expect tab.count(css(".chooser li")) == 0 and tab.count(css("[role=alert]")) == 0
  for typed in ["0", "1000", "-3", "4.5", "abc", ""] {
    tab.type("Number", typed)
    expect tab.count(css("[role=alert]")) == 0
    tab.click("Play")
    expect text_of(tab, "[role=alert]") == "Pick a whole number from 1 to 999."
    expect language_shown(tab) == "Nuli" and tab.stored_keys(:local) == []
  }

  tab.type("Number", " 007 ")
  tab.press("enter")
  expect tab.count(css(".chooser")) == 0 and tab.is_focused("No. 7")
  expect language_shown(tab) == "No. 7" and tallies(tab) == ["0 of 6 sung", "0 of 6 defined"]
  expect numbers_listed(tab) == []

  tab.click("Torru")
  expect text_of(tab, more) == "More"
}

test "closing the dialog changes nothing" {
  tab = open_tab("/")
  tab.press_in("Joss", "enter")
  tab.press_in("More", "enter")
  expect tab.is_focused("Number")
  tab.type("Number", "417")
  tab.press("escape")
  expect tab.count(css(".chooser")) == 0 and tab.is_focused("More")
  expect language_shown(tab) == "Nuli" and headline(tab) == "What does Joss call…"
}

test "each number has its own notebook, which is listed until it starts over" {
  set_time_limit(2m)
  tab = opened_with(nearly_finished())
  (first, twelve) = (Language.invented(417).words()[0], Language.invented(12))
  open_number(tab, "417")
  pick(tab, ["Mira", "Teo"], using: :keyboard)
  open_word(tab, first)
  tab.click("1 above")
  open_number(tab, "12")
  for word in twelve.words() { define(tab, word) }
  for verse in lullaby(twelve)[..2] { sing(tab, verse) }

  tab.reload()
  expect language_shown(tab) == "No. 12" and tallies(tab) == ["2 of 7 sung", "7 of 7 defined"]
  expect numbers_listed(tab) == ["No. 12, 2 of 7 sung", "No. 417, 0 of 6 sung"]

  pick(tab, ["No. 12", "No. 417, 0 of 6 sung"])
  tab.press_in("Mira", "enter")
  expect who_is_tagged(tab) == ["Teo"]
  open_word(tab, first)
  expect pieces_pressed(tab) == ["1 above"]

  pick(tab, ["No. 417", "No. 12, 2 of 7 sung", "Start No. 12 over", "Forget it all"])
  expect numbers_listed(tab) == ["No. 417, 0 of 6 sung"]
  (before, after) = (json.decode<Progress>(nearly_finished()), saved_in(tab))
  for language in inherited_languages {
    expect after.notebook(language) == before.notebook(language)
  }
}

fn saved_in(tab: BrowserTab) -> Progress {
  json.decode<Progress>(tab.stored(:local, save_key) else panic("nothing was saved"))
}

test "a number isn't listed for a piece that was taken off again" {
  tab = open_tab("/")
  open_number(tab, "5")
  turn_to(tab, "Notebook")
  tab.click("older")
  expect numbers_listed(tab) == ["No. 5, 0 of 6 sung"]
  tab.click("older")
  expect numbers_listed(tab) == []
}

test "tabs share a number's notebook, and each plays its own number" {
  (first, second) = (open_tab("/"), open_tab("/"))
  open_number(first, "417")
  open_number(second, "12")
  second.click("No. 12")
  pick(first, ["Mira", "Teo"], using: :keyboard)
  expect second.texts(css(".chooser li")) == ["No. 417, 0 of 6 sung"]
  second.click("No. 417, 0 of 6 sung")
  pick(second, ["Mira", "Kit"], using: :keyboard)
  expect who_is_tagged(first) == ["Teo", "Kit"]
  expect saved_in(first).notebook(:invented(12)).is_empty()
}

fn all_begun_but(left: [Language]) -> Text {
  var saved = Progress()
  for language in invented_languages().filter(it => not left.has(it)) {
    saved.hear(language, Pair { speaker: :otto, other: :teo })
  }

  json.encode(saved)
}

test "a surprise is any number whose notebook is empty" {
  set_time_limit(2m)
  tab = opened_with(all_begun_but([:invented(1), :invented(999)]))
  var seen = Set<Text>()
  for _ in 0..8 {
    tab.click(css(more))
    tab.click(css(".chooser button", text: "Surprise me"))
    seen.add(language_shown(tab))
  }

  expect seen == Set.of(["No. 1", "No. 999"].map(it => "{it}"))
}

test "there's still a surprise once every number has been begun" {
  tab = opened_with(all_begun_but([]))
  tab.click("More")
  expect tab.count(css(".chooser li")) == 999
  tab.click("Surprise me")
  expect language_shown(tab).starts_with("No. ")
}
