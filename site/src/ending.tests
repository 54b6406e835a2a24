// What the page gives once a lullaby is finished.
import test_tabs { BrowserTab, css, open_tab, wait }
import ./test_helpers/player { ask, finish, pick }
import ./test_helpers/saves { older_save, opened_with, save_key }
import ./test_helpers/shown { headline, text_of }

with test_tabs

fn ending(tab: BrowserTab) -> Text { text_of(tab, ".farewell p").cut('.').0 }

fn pairs_saved(tab: BrowserTab) -> Int {
  (tab.stored(:local, save_key) else "").split_text(`"speaker"`).size - 1
}

test "the ending gives the pairs heard before it, until the language is started over" {
  set_time_limit(3m)
  tab = open_tab("/")
  ask(tab, "Lev", ["Runa", "Oda"])
  finish(tab, :nuli)
  ask(tab, "Lev", ["Teo", "Kit", "Mira"])
  expect ending(tab) == "You learned Nuli after hearing 2 pairs"
  tab.reload()
  for it in [tab, open_tab("/")] {
    expect ending(it) == "You learned Nuli after hearing 2 pairs"
  }

  expect pairs_saved(tab) == 5

  pick(tab, ["Start Nuli over", "Forget it all"])
  ask(tab, "Lev", ["Runa"])
  finish(tab, :nuli)
  expect ending(tab) == "You learned Nuli after hearing 1 pair"
}

test "a language that was finished before the number was saved keeps the one that it showed" {
  set_time_limit(2m)
  heard =
    ["runa", "oda", "teo", "kit", "mira"].map(it => "\{\"speaker\":\"lev\",\"other\":\"{it}\"}")
  tab = opened_with(
    older_save
      .replace(`"nuli",{"heard":[]`, "\"nuli\",\{\"heard\":[{heard.join(",")}]")
      .replace(`"lamp"]`, `"lamp","star"]`)
  )
  expect ending(tab) == "You learned Nuli after hearing 5 pairs"
  ask(tab, "Lev", ["Gret", "Dela"])
  expect ending(tab) == "You learned Nuli after hearing 5 pairs"
  tab.reload()
  expect ending(tab) == "You learned Nuli after hearing 5 pairs"
  expect pairs_saved(tab) == 7 and tab.count(css(".losses")) == 0
}

test "a finished lullaby is sung through a verse at a time, until it's interrupted" {
  set_time_limit(2m)
  tab = open_tab("/")
  finish(tab, :nuli)
  tab.click("Sing it through")
  wait(1s)
  for word in ["nema", "dalo", "umbo"] {
    expect tab.texts(css(".lyrics .word")).first() == word
    wait(8s)
  }

  tab.press_in("Joss", "enter")
  wait(20s)
  expect headline(tab) == "What does Joss call…"
}

test "Torru's preface says who brought it, and its ending which real language is like it" {
  set_time_limit(2m)
  tab = open_tab("/")
  tab.click("Torru")
  expect text_of(tab, ".preface").contains(
    "Her great-grandfather Tor brought this song from the hills, in the language called Torru."
  )
  finish(tab, :torru)
  expect text_of(tab, ".farewell p")
    == "You learned Torru after hearing 0 pairs. It’s invented, but Tamil also counts the children of two sisters or two brothers as siblings, and groups the other cousins with in-laws."
}
