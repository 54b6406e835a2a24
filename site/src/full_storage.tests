// What becomes of play that there was no room to save.
import test_tabs { BrowserTab, css, open_tab, role }
import ./player { define, open_word, pick, sing }
import ./saves { opened_with, played }
import ./rules/language { Word }

with test_tabs

const warning = "Your changes couldn't be saved on this device. Dismiss"

fn tallies(tab: BrowserTab) -> List<Text> { tab.texts(css(".leaves small")) }

fn ask(tab: BrowserTab, speaker: Str, other: Str) {
  tab.press("escape")
  for name in [speaker, other] { tab.press_in(name, "enter") }
}

// Those for whom the tree gives this speaker's word.
fn tagged_for(tab: BrowserTab, speaker: Str) -> List<Text> {
  tab.press("escape")
  tab.press_in(speaker, "enter")
  tab.texts(css(".relative:has(.tag) .name"))
}

fn ask_without_room(tab: BrowserTab, speaker: Str, other: Str) {
  tab.set_storage_full(true)
  ask(tab, speaker, other)
  expect tab.texts(role(:alert)) == [warning]
  tab.click("Dismiss")
  tab.set_storage_full(false)
}

test "a tab saves again once there's room, though another has saved first" {
  set_time_limit(2m)
  first = open_tab("/")
  ask(first, "Lev", "Oda")
  ask_without_room(first, "Lev", "Runa")

  second = open_tab("/")
  second.click("Sevani")
  ask(second, "Otto", "Teo")
  second.close()

  define(first, :nema)
  first.reload()
  first.click("Nuli")
  expect tallies(first) == ["0 of 5 sung", "1 of 6 defined"]
  for (word, heard) in [(Word.nema, "Lev → Runa"), (:umbo, "Lev → Oda")] {
    open_word(first, word)
    expect first.texts(css(".use .names")) == [heard]
  }

  first.click("Sevani")
  expect tagged_for(first, "Otto") == ["Teo"] and first.count(role(:alert)) == 0
}

test "saving again doesn't bring back the language that another tab started over to make room" {
  set_time_limit(2m)
  first = opened_with(played(0, languages: [:ishka]))
  ask_without_room(first, "Lev", "Runa")
  pick(open_tab("/"), ["Ishka", "Start Ishka over", "Forget it all"])

  for word in [Word.nema, :lulo] { define(first, word) }
  sing(first, :star)
  first.reload()
  first.click("Nuli")
  expect tallies(first) == ["1 of 5 sung", "2 of 6 defined"]
  first.click("Ishka")
  expect tallies(first) == ["0 of 6 sung", "0 of 7 defined"]
}
