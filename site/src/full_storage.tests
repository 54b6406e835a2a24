// What becomes of play that there was no room to save.
import test_tabs { BrowserTab, css, open_tab, role, wait }
import ./rules/language { Word }
import ./rules/verses { Verse }
import ./test_helpers/player { ask, define, open_word, pick, sing, turn_to }
import ./test_helpers/saves { finished, nothing_sung, opened_with, save_key }
import ./test_helpers/shown {
  headline, notice, pairs_listed, pieces_pressed, tallies, text_of, who_is_tagged,
}

with test_tabs

const warning = "Your changes couldn't be saved on this device. Dismiss"
const play_gone = "Some of your play in Nuli couldn’t be saved, and has gone, since another tab changed that notebook."

// Those for whom the tree gives this speaker's word.
fn tagged_for(tab: BrowserTab, speaker: Str) -> List<Text> {
  ask(tab, speaker, [])
  who_is_tagged(tab)
}

fn ask_without_room(tab: BrowserTab, speaker: Str, other: Str) {
  tab.set_storage_full(true)
  ask(tab, speaker, [other])
  expect tab.texts(role(:alert)) == [warning]
  tab.click("Dismiss")
  tab.set_storage_full(false)
}

test "a tab saves again once there's room, though another has saved first" {
  set_time_limit(2m)
  first = open_tab("/")
  ask(first, "Lev", ["Oda"])
  ask_without_room(first, "Lev", "Runa")

  second = open_tab("/")
  second.click("Sevani")
  ask(second, "Otto", ["Teo"])
  second.close()

  define(first, :nema)
  first.reload()
  first.click("Nuli")
  expect tallies(first) == ["0 of 5 sung", "1 of 6 defined"]
  for (word, heard) in [(Word.nema, "Lev → Runa"), (:umbo, "Lev → Oda")] {
    open_word(first, word)
    expect pairs_listed(first) == [heard]
  }

  first.click("Sevani")
  expect tagged_for(first, "Otto") == ["Teo"] and first.count(role(:alert)) == 0
}

test "saving again doesn't bring back the language that another tab started over to make room" {
  set_time_limit(2m)
  first = opened_with(finished(languages: [:ishka]))
  ask_without_room(first, "Lev", "Runa")
  pick(open_tab("/"), ["Ishka", "Start Ishka over", "Forget it all"])

  for word in [Word.nema, :lulo] { define(first, word) }
  sing(first, :star)
  first.reload()
  first.click("Nuli")
  expect tallies(first) == ["1 of 5 sung", "2 of 6 defined"]
  first.click("Ishka")
  expect tallies(first) == ["0 of 6 sung", "0 of 7 defined"]
}

type Play = ask | sing | start_over | visit_sevani

// Two tabs each have their own relative and verse, so that their play can be told apart.
fn carry_out(tab: BrowserTab, play: Play, relative: Str, verse: Verse) {
  match play {
    :ask => ask(tab, "Lev", [relative])
    :sing => sing(tab, verse)
    :start_over => pick(tab, ["Start Nuli over", "Forget it all"])
    :visit_sevani => {
      tab.click("Sevani")
      ask(tab, "Lev", [relative])
      tab.click("Nuli")
    }
  }
}

// Each verse and pair that the tab shows. Finding them saves nothing.
fn progress_shown(tab: BrowserTab) -> List<Text> {
  if tallies(tab) == ["0 of 5 sung", "0 of 6 defined"] { return [] }
  sung = tab.texts(css(".sung .errand"))
  turn_to(tab, "Notebook")
  heard = pairs_listed(tab)
  turn_to(tab, "Lullaby")
  sung + heard
}

// Whatever came or went between `before` and `after` has come or gone in `end` too.
fn has_outcome(end: [Text], before: [Text], after: [Text]) -> Bool {
  after.all(it => before.has(it) or end.has(it))
    and before.all(it => after.has(it) or not end.has(it))
}

test "whatever two tabs play, nothing saved is undone, and nothing unsaved goes untold" {
  set_time_limit(2m)
  (unsaved, saved) = (each(Play.all), each(Play.all))
  first = opened_with(nothing_sung())
  first.click("Mute")
  ask(first, "Lev", ["Runa"])
  start = progress_shown(first)
  expect start == ["Lev → Runa"]

  first.set_storage_full(true)
  carry_out(first, unsaved, "Dela", :star)
  played_first = progress_shown(first)
  first.click("Dismiss")
  first.set_storage_full(false)

  second = open_tab("/")
  carry_out(second, saved, "Gret", :boat)
  played_second = progress_shown(second)

  // The first tab already shows just what a reload will.
  end = progress_shown(first)
  first.reload()
  expect progress_shown(first) == end and progress_shown(second) == end
  expect has_outcome(end, start, played_second)

  // Only starting over can't be joined to other play in the same notebook.
  can_be_joined =
    (unsaved == :start_over) == (saved == :start_over) or [unsaved, saved].has(:visit_sevani)
  expect first.is_visible(css(".losses")) != can_be_joined
  expect if can_be_joined { has_outcome(end, start, played_first) } else { end == played_second }
}

// What the player does once there's room.
type Sequel = plays_on | waits | reloads | closes

test "once there's room, play is saved whatever comes next, and the next failure is told" {
  set_time_limit(2m)
  first = open_tab("/")
  first.click("Mute")
  ask_without_room(first, "Lev", "Runa")
  second = open_tab("/")
  if each(false, true) { ask(second, "Otto", ["Teo"]) }
  sequel = each(Sequel.all)
  match sequel {
    :plays_on => ask(first, "Bea", ["Zia"])
    :waits => wait(5s)
    :reloads => first.reload()
    :closes => first.close()
  }

  expect tagged_for(second, "Lev") == ["Runa"]
  if sequel != :closes { ask_without_room(first, "Lev", "Oda") }
}

test "play that can't be joined goes from the page, and every tab says so until OK is pressed" {
  set_time_limit(2m)
  first = open_tab("/")
  ask(first, "Lev", ["Oda"])
  ask_without_room(first, "Lev", "Runa")
  second = open_tab("/")
  pick(second, ["Start Nuli over", "Forget it all"])

  expect headline(first) == "Pick someone to speak." and tagged_for(first, "Lev") == []
  expect notice(first) == [play_gone]
  first.reload()
  for tab in [first, second] { expect notice(tab) == [play_gone] }
  first.click("OK")
  for tab in [first, second] { expect tab.count(role(:alert)) == 0 }
}

test "two tabs that both had no room keep each other's play" {
  set_time_limit(2m)
  (first, second) = (open_tab("/"), open_tab("/"))
  for tab in [first, second] { tab.set_storage_full(true) }
  ask(first, "Lev", ["Oda"])
  ask(second, "Lev", ["Runa"])
  for tab in [first, second] { tab.set_storage_full(false) }
  ask(first, "Lev", ["Teo"])
  ask(second, "Lev", ["Kit"])
  first.reload()
  expect tagged_for(first, "Lev") == ["Oda", "Runa", "Teo", "Kit"]
}

test "a tab that missed another's save joins it all the same, and keeps its game if that's cleared" {
  set_time_limit(2m)
  tab = opened_with(finished(languages: [:ishka]))
  ask_without_room(tab, "Lev", "Runa")
  is_cleared = each(false, true)
  tab.store(
    :local,
    save_key,
    if is_cleared { none } else { finished(languages: [:torru]) },
    is_heard: false,
  )
  ask(tab, "Lev", ["Oda"])
  tab.reload()
  expect tagged_for(tab, "Lev") == ["Oda", "Runa"]
  expect tab.texts(css(".languages button:has(svg)"))
    == [if is_cleared { "Ishka" } else { "Torru" }]
}

test "the game goes on when nothing can be saved" {
  tab = open_tab("/")
  tab.set_storage_full(true)
  pick(tab, ["Otto", "Teo"])
  expect headline(tab) == "Otto calls Teo dalo"
  define(tab, :dalo)
  expect tab.count(css(".tick")) == 1
}

// The first tab presses these on nema's page with no room. The second then saves "older".
fn clash_over_nema(unsaved: [Str]) -> (BrowserTab, BrowserTab) {
  (first, second) = (open_tab("/"), open_tab("/"))
  for tab in [first, second] { open_word(tab, :nema) }
  first.set_storage_full(true)
  pick(first, unsaved, using: :bare_event)
  first.set_storage_full(false)
  second.click("older")
  (first, second)
}

test "of two tabs' drafts of one word, the unsaved one goes, and the player is told" {
  (first, _) = clash_over_nema(["female"])
  expect pieces_pressed(first) == ["older"] and notice(first) == [play_gone]
  first.reload()
  open_word(first, :nema)
  expect pieces_pressed(first) == ["older"] and notice(first) == [play_gone]
}

test "an unsaved definition that was accepted outlasts another tab's saved draft" {
  (first, second) = clash_over_nema(["1 above", "female", "Check"])
  first.reload()
  open_word(first, :nema)
  for tab in [first, second] {
    expect tallies(tab).last() == "1 of 6 defined" and notice(tab) == []
    expect text_of(tab, ".accepted") == "anyone who is one generation above me, and female."
  }
}
