import test_tabs { css, open_tab }
import ./test_helpers/player { define, pick, turn_to }
import ./test_helpers/shown { headline, language_shown, text_of }

with test_tabs

test "each language has its own words for a pair, and its own notebook" {
  tab = open_tab("/")
  pick(tab, ["Otto", "Teo"])
  expect headline(tab) == "Otto calls Teo dalo"
  tab.click("Sevani")
  expect headline(tab) == "Pick someone to speak."
  tab.click("Otto")
  expect tab.count(css(".tag")) == 0
  tab.click("Teo")
  expect headline(tab) == "Otto calls Teo vetu"

  tab.reload()
  expect language_shown(tab) == "Sevani"
  pick(tab, ["Nuli", "Otto"])
  expect tab.texts(css(".tag")) == ["dalo"]
}

test "changing language in the middle of a verse ends that verse" {
  tab = open_tab("/")
  define(tab, :dalo)
  pick(tab, ["Bring her dalo", "Nuli"])
  expect tab.is_visible("Sing the verse")
  tab.click("Ishka")
  expect not tab.is_visible("Sing the verse")
  turn_to(tab, "Notebook")
  expect tab.is_visible("Who is my ena?")
}

test "the help opens and closes, and leaves the speaker as they were" {
  tab = open_tab("/")
  tab.press_in("Joss", "enter")
  tab.click("How to play")
  expect tab.count(css(".help dt")) == 6
  expect text_of(tab, ".help ol").contains("press “Who else calls her that?” to see everyone")
  expect text_of(tab, ".help p").starts_with("Press More for 999 others")
  tab.press("escape")
  expect tab.count(css(".help")) == 0
  expect headline(tab) == "What does Joss call…"
}

test "muting is remembered, and the family still answers" {
  tab = open_tab("/")
  tab.click("Mute")
  tab.reload()
  expect tab.attribute("Mute", "aria-pressed") == "true"
  pick(tab, ["Otto", "Teo"])
  expect headline(tab) == "Otto calls Teo dalo"
  expect tab.browser_messages() == []
}
