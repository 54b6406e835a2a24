import test_tabs { css, open_tab, wait }
import ./rules/language { Language }
import ./test_helpers/player { define, finish, pick, turn_to }
import ./test_helpers/shown { headline, language_shown, tallies, text_of }

with test_tabs

test "each language has its own words for a pair, and its own notebook" {
  tab = open_tab("/")
  pick(tab, ["Otto", "Teo"])
  expect headline(tab) == "Otto calls Teo dalo"
  tab.click("Sevani")
  expect headline(tab) == "Pick someone to speak."
  tab.click("Otto")
  expect tab.count(css(".tag")) == 0
  tab.click("Teo")
  expect headline(tab) == "Otto calls Teo vetu"

  tab.reload()
  expect language_shown(tab) == "Sevani"
  pick(tab, ["Nuli", "Otto"])
  expect tab.texts(css(".tag")) == ["dalo"]
}

test "changing language in the middle of a verse ends that verse" {
  tab = open_tab("/")
  define(tab, :dalo)
  pick(tab, ["Bring her dalo", "Nuli"])
  expect tab.is_visible("Sing the verse")
  tab.click("Ishka")
  expect not tab.is_visible("Sing the verse")
  turn_to(tab, "Notebook")
  expect tab.is_visible("Who is my ena?")
}

test "a language can be played from start to finish" {
  set_time_limit(3m)
  language = each(inherited_languages)
  tab = open_tab("/")
  tab.click(language.label())
  finish(tab, language)
  expect tab.is_visible("Everyone has come, and Una is asleep.")
  expect tab.count(css(".guest")) == 45
  expect tab.count(css(".languages svg")) == 1
  tab.click(if language == :nuli { "Learn Sevani" } else { "Learn Nuli" })
  expect tab.count(css(".guest")) == 0
}

test "starting over forgets one language, and only once that's confirmed" {
  tab = open_tab("/")
  define(tab, :dalo)
  tab.click("Sevani")
  define(tab, :gawa)
  turn_to(tab, "Lullaby")
  tab.click("Start Sevani over")
  tab.press("escape")
  expect tallies(tab).last() == "1 of 7 defined"
  pick(tab, ["Start Sevani over", "Forget it all"])
  expect tallies(tab).last() == "0 of 7 defined"
  tab.click("Nuli")
  expect tallies(tab).last() == "1 of 6 defined"
}

test "the help opens and closes, and leaves the speaker as they were" {
  tab = open_tab("/")
  tab.press_in("Joss", "enter")
  tab.click("How to play")
  expect tab.count(css(".help dt")) == 6
  expect text_of(tab, ".help ol").contains("press “Who else calls her that?” to see everyone")
  expect text_of(tab, ".help p").starts_with("Press More for 999 others")
  tab.press("escape")
  expect tab.count(css(".help")) == 0
  expect headline(tab) == "What does Joss call…"
}

test "a finished lullaby is sung through a verse at a time, until it's interrupted" {
  set_time_limit(2m)
  tab = open_tab("/")
  finish(tab, :nuli)
  tab.click("Sing it through")
  wait(1s)
  for word in ["nema", "dalo", "umbo"] {
    expect tab.texts(css(".lyrics .word")).first() == word
    wait(8s)
  }

  tab.press_in("Joss", "enter")
  wait(20s)
  expect headline(tab) == "What does Joss call…"
}

test "muting is remembered, and the family still answers" {
  tab = open_tab("/")
  tab.click("Mute")
  tab.reload()
  expect tab.attribute("Mute", "aria-pressed") == "true"
  pick(tab, ["Otto", "Teo"])
  expect headline(tab) == "Otto calls Teo dalo"
  expect tab.browser_messages() == []
}

test "starting over also forgets who had been chosen for a verse" {
  tab = open_tab("/")
  define(tab, :dalo)
  pick(tab, ["Bring her dalo", "Teo"])
  expect tab.count(css(".brought")) == 1
  pick(tab, ["Start Nuli over", "Forget it all"])
  define(tab, :dalo)
  tab.click("Bring her dalo")
  expect tab.count(css(".brought")) == 0
}
