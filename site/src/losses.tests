// What becomes of a damaged save, and what the player is told.
import test_tabs { BoundingBox, BrowserTab, css, open_tab }
import ./test_helpers/player { define, pick }
import ./test_helpers/saves {
  dalo_save, finished, nearly_finished, older_save, opened_in, opened_with, otto_to_teo, save_key,
}
import ./test_helpers/shown { language_shown, notice, tallies, who_is_tagged }
import ./test_helpers/sight { is_within, windows }

with test_tabs

const ishka_lost = "Your Ishka notebook couldn’t be read, so it has started over."
const some_lost = "Some saved progress couldn’t be read."

fn is_in_storage(tab: BrowserTab, text: Str) -> Bool {
  tab.stored_keys(:local).any(key => tab.stored(:local, key) == text)
}

fn verse_twice_in_ishka() -> Text { nearly_finished().replace(`"pearl"`, `"pearl","pearl"`) }

// A save with these notebooks, in each of which Una has been heard to speak.
fn una_speaks_in(names: [Str]) -> Text {
  notebook = `{"heard":[{"speaker":"una","other":"teo"}]}`
  "\{\"notebooks\":[{names.map(name => "[\"{name}\",{notebook}]").join(",")}]}"
}

test "the page says that Ishka's notebook was lost, until OK is pressed" {
  tab = opened_with(verse_twice_in_ishka())
  expect notice(tab) == [ishka_lost] and tallies(tab) == ["4 of 5 sung", "6 of 6 defined"]
  tab.click("OK")
  expect notice(tab) == []
  tab.reload()
  expect notice(tab) == [] and tallies(tab) == ["4 of 5 sung", "6 of 6 defined"]
  tab.click("Ishka")
  expect tallies(tab) == ["0 of 6 sung", "0 of 7 defined"]
  expect is_in_storage(tab, verse_twice_in_ishka())
}

test "lost languages are named in their own order, and anything else just once" {
  expect notice(opened_with(una_speaks_in(["torru", "sevani"]))) == [
    "Your Sevani notebook couldn’t be read, so it has started over.",
    "Your Torru notebook couldn’t be read, so it has started over.",
  ]
  expect notice(opened_with(una_speaks_in(["elvish", "ishka", "orcish"])))
    == [ishka_lost, some_lost]
}

test "lost numbers are named after the four, lowest first, and a sound one is kept" {
  una_speaks = `{"heard":[{"speaker":"una","other":"teo"}]}`
  otto_speaks = `{"heard":[{"speaker":"otto","other":"teo"}]}`
  entries = [
    "[\{\"invented\":417},{una_speaks}]",
    "[\{\"invented\":1000},{otto_speaks}]",
    "[\{\"invented\":12},{una_speaks}]",
    "[\{\"invented\":5},{otto_speaks}]",
    "[\"ishka\",{una_speaks}]",
  ]
  tab = opened_with("\{\"last_language\":\{\"invented\":5},\"notebooks\":[{entries.join(",")}]}")
  said: List<Text> = [
    ishka_lost,
    "Your notebook for No. 12 couldn’t be read, so it has started over.",
    "Your notebook for No. 417 couldn’t be read, so it has started over.",
    some_lost,
  ]
  expect notice(tab) == said
  pick(tab, ["Otto", "Kit"])
  tab.reload()
  expect notice(tab) == said and tab.is_visible("Start No. 5 over")
  tab.click("Otto")
  expect who_is_tagged(tab) == ["Teo", "Kit"]
}

test "the notice gives lost notebooks, then unsaved play, then anything else" {
  losses = `["other",{"unsaved":{"invented":5}},{"unsaved":"nuli"},{"notebook":"torru"}]`
  tab = opened_with("\{\"notebooks\":[[\{\"invented\":12},7]],\"losses\":{losses}}")
  expect notice(tab) == [
    "Your Torru notebook couldn’t be read, so it has started over.",
    "Your notebook for No. 12 couldn’t be read, so it has started over.",
    "Some of your play in Nuli couldn’t be saved, and has gone, since another tab changed that notebook.",
    "Some of your play in No. 5 couldn’t be saved, and has gone, since another tab changed that notebook.",
    some_lost,
  ]
}

test "a save that can't be read at all gives a fresh game, and says so" {
  tab = opened_with("\{")
  expect notice(tab) == [some_lost] and tallies(tab) == ["0 of 5 sung", "0 of 6 defined"]
}

test "the notice outlasts play and reloads, and the old text outlasts the notice" {
  damaged = each(
    verse_twice_in_ishka(),
    una_speaks_in(["elvish"]),
    `{"notebooks":[["sevani",null]]}`,
    `{"notebooks":[["nuli",{}],["nuli",{}]]}`,
    "\{",
    "",
    "[]",
  )
  tab = opened_with(damaged)
  said = notice(tab)
  expect said.size == 1
  if each(false, true) {
    pick(tab, ["Sevani", "Torru"])
    tab.press("escape")
    tab.reload()
    expect notice(tab) == said
  }

  tab.click("OK")
  tab.reload()
  expect notice(tab) == []
  pick(tab, ["Ishka", "Nuli"])
  expect is_in_storage(tab, damaged)
}

test "OK in one tab does for both, and a later loss is told too" {
  (first, second) = (opened_with(verse_twice_in_ishka()), open_tab("/"))
  expect notice(second) == [ishka_lost]
  first.click("OK")
  expect notice(second) == []
  second.store(:local, save_key, verse_twice_in_ishka())
  second.reload()
  expect notice(second) == [ishka_lost]
}

test "OK works when nothing can be saved" {
  tab = opened_with(each(verse_twice_in_ishka(), "\{"))
  tab.set_storage_full(true)
  tab.click("OK")
  tab.click("Sevani")
  expect tab.count(css(".losses")) == 0
}

test "there's no notice on a first visit, for an older save, or after starting over" {
  expect notice(open_tab("/")) == []

  older = nearly_finished().replace(`"chosen":[],`, "").replace(`,"losses":[]`, "")
  expect not older.contains("chosen") and not older.contains("losses")
  tab = opened_with(older)
  expect notice(tab) == [] and tallies(tab) == ["4 of 5 sung", "6 of 6 defined"]

  pick(tab, ["Start Nuli over", "Forget it all"])
  tab.reload()
  expect notice(tab) == [] and tallies(tab) == ["0 of 5 sung", "0 of 6 defined"]
}

test "the notice is in sight after a reload, though the page was scrolled down" {
  tab = opened_in(390, 800, nearly_finished())
  tab.scroll_by(css(".caption"), 0.0, 700.0)
  expect tab.bounding_box(css("header")).y < -300.0
  tab.store(:local, save_key, "\{", is_heard: false)
  tab.reload()
  window = BoundingBox { x: 0.0, y: 0.0, width: 390.0, height: 800.0 }
  expect is_within(tab.bounding_box(css(".losses")), window)
}

test "in any window, the longest notice hides nothing" {
  set_time_limit(2m)
  tab = opened_with(una_speaks_in(["nuli", "sevani", "torru", "ishka", "elvish"]))
  expect notice(tab).size == 5
  for (width, height) in windows {
    tab.resize(width, height)
    (whole, main) = (tab.bounding_box(css(".losses")), tab.bounding_box(css("main")))
    expect tab.bounding_boxes(css(".losses :is(p, button)")).all(part => is_within(part, whole))
    for region in tab.bounding_boxes(css("header, .tree, .caption, .panel")) {
      expect not region.overlaps(whole) and is_within(region, main)
    }

    expect not tab.overflows_horizontally(css("html"))
  }
}

test "an older save is as it was, and opens in Nuli if its last language is unknown" {
  last = each("nuli", "elvish")
  tab = opened_with(older_save.replace(`"last_language":"nuli"`, "\"last_language\":\"{last}\""))
  expect language_shown(tab) == "Nuli"
  expect notice(tab) == [] and tallies(tab) == ["4 of 5 sung", "6 of 6 defined"]
  tab.click("Ishka")
  tab.reload()
  expect notice(tab) == [] and tallies(tab) == ["5 of 6 sung", "7 of 7 defined"]
}

test "a misspelled part is told until OK is pressed, and the rest and the old text are kept" {
  set_time_limit(2m)
  tab = opened_with(finished(languages: [:nuli]))
  pick(tab, ["Sevani", "Otto", "Teo", "Nuli"])
  (before, after) = (try tab.stored(:local, save_key)).cut_text(`"sung"`)
  damaged = "{before}\"sunz\"{try after}"
  tab.store(:local, save_key, damaged)
  tab.reload()
  expect notice(tab) == [some_lost] and tallies(tab) == ["0 of 5 sung", "6 of 6 defined"]

  pick(tab, ["Sevani", "Otto"])
  expect who_is_tagged(tab) == ["Teo"]
  tab.click("Kit")
  tab.reload()
  expect notice(tab) == [some_lost]
  tab.click("OK")
  tab.reload()
  expect notice(tab) == [] and is_in_storage(tab, damaged)
}

test "misspelled or null notebooks give a fresh game, and say so" {
  damaged = each(nearly_finished().replace("notebooks", "notebookz"), `{"notebooks":null}`)
  tab = opened_with(damaged)
  expect notice(tab) == [some_lost] and tallies(tab) == ["0 of 5 sung", "0 of 6 defined"]
  tab.click("OK")
  expect notice(tab) == [] and is_in_storage(tab, damaged)
}

test "the old text is kept though a name only lacks a letter, and nothing under it was lost" {
  set_time_limit(2m)
  name = each("last_language", "chosen", "losses")
  damaged = nearly_finished().replace(name, name[1..])
  tab = opened_with(damaged)
  pick(tab, ["Sevani", "Torru"])
  expect notice(tab) == [some_lost]
  tab.click("OK")
  expect is_in_storage(tab, damaged)
}

test "Nuli starts over and can be played, if the save can't be read or its definition is wrong" {
  tab = opened_with(each("\{", nearly_finished().replace("older", "younger")))
  expect tallies(tab) == ["0 of 5 sung", "0 of 6 defined"]
  define(tab, :dalo)
  expect tab.count(css(".tick")) == 1
}

test "a verse listed twice in Ishka's notebook doesn't cost the player Nuli's" {
  tab = opened_with(verse_twice_in_ishka())
  expect tallies(tab) == ["4 of 5 sung", "6 of 6 defined"]

  // Choosing a language saves the game.
  tab.click("Ishka")
  expect tallies(tab) == ["0 of 6 sung", "0 of 7 defined"]
  expect is_in_storage(tab, verse_twice_in_ishka())
  tab.reload()
  tab.click("Nuli")
  expect tallies(tab) == ["4 of 5 sung", "6 of 6 defined"]
}

fn expect_empty_nuli(tab: BrowserTab) {
  expect language_shown(tab) == "Nuli"
  expect tallies(tab) == ["0 of 5 sung", "0 of 6 defined"]
  expect tab.count(css(".guest")) == 0 and tab.count(css(".start-over")) == 0
}

test "a notebook that lists a verse or a pair twice starts over" {
  expect_empty_nuli(
    opened_with(
      each(dalo_save(sung: `"shell","shell"`), dalo_save(heard: "{otto_to_teo},{otto_to_teo}"))
    )
  )
}

test "a notebook in which the baby was heard to speak starts over" {
  expect_empty_nuli(opened_with(dalo_save(heard: `{"speaker":"una","other":"mira"}`)))
}

test "a notebook that's filed under another language is in neither" {
  tab = opened_with(
    each(
      dalo_save(filed_under: "sevani"),
      dalo_save(filed_under: "sevani", drafts: "[]", sung: ""),
      dalo_save(filed_under: "sevani", accepted: "[]", sung: ""),
    )
  )
  expect tallies(tab) == ["0 of 7 sung", "0 of 7 defined"]
  expect tab.count(css(".guest")) == 0 and tab.count(css(".start-over")) == 0
  tab.click("Nuli")
  expect_empty_nuli(tab)
}
