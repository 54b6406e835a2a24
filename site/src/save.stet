// The player's progress, as it's kept in the browser. Only game.stet uses this.
import browser
import json
import storage
import ./rules/progress { Progress, read_save }

const slot_key = "what-do-i-call-her"

live store = storage.slot(slot_key, Progress(), from_text: read_save)

// The game as this tab has it, and the stored text that it goes on from.
data Unsaved { progress: Progress, base: Text? }

// After a failed save, the slot stops following other tabs, and won't change what they've saved. So
// the game is kept here until there's room.
var unsaved: Unsaved? = none

// Reading the stored text, at the start or after another tab's save, gives one of the first three.
// From any of those, a change that finds no room leads to `unsaved`.
type State =
  // There's no save yet, or the slot can be left to keep the old text of whatever was lost from it.
  | ordinary
  // Some of the text couldn't be read. It's `ordinary` again once the notice has been dismissed.
  | damaged
  // None of it could be read. The first change replaces it with a new game, which is `damaged`.
  | unreadable
  // This tab has play that isn't in storage. `catch_up` joins other tabs' saves to it, and
  // `save_again` ends the state once there's room.
  | unsaved

live state: State = if @unsaved is not none {
  :unsaved
} else if @store.is_unreadable and @store.found is none {
  :unreadable
} else if @store.value.losses.has(:unreadable_text) {
  :damaged
} else {
  :ordinary
}

pub live progress = if @state == :unreadable {
  in_place_of_unreadable()
} else {
  @unsaved?.progress else @store.value
}

// A save that can't be read at all gives a new game, and counts as a loss.
fn in_place_of_unreadable() -> Progress {
  var fresh = Progress()
  fresh.note_loss(:unreadable_text)
  fresh
}

pub fn change<R: Owned>(make_change: pure fn(edit Progress) -> R) -> R {
  match @state {
    :ordinary => {}
    :damaged => keep_damaged_text()
    :unreadable => save_losses()
    :unsaved => return change_unsaved(make_change)
  }

  outcome = @store.change(make_change)
  if @store.has_failed {
    @unsaved = Unsaved { progress: @store.value, base: Storage.get(:local, slot_key) }
  }

  outcome
}

// The slot keeps the old text under this key too, but misses a name that only lacks some letters.
fn keep_damaged_text() {
  @store.read_again()
  text = Storage.get(:local, slot_key) else return
  if @store.found is some(found) and json.encode(found) != text {
    _ = Storage.set(:local, "{slot_key}.replaced", text)
  }
}

// The slot would replace an unreadable save with a game that has lost nothing.
fn save_losses() {
  losses = copy @progress.losses
  @store.change(saved => for loss in losses { saved.note_loss(loss) })
}

fn change_unsaved<R: Owned>(make_change: pure fn(edit Progress) -> R) -> R {
  catch_up()
  edit held = @unsaved else panic("only `save_again` ends this state")
  outcome = make_change(edit held.progress)
  save_again()
  outcome
}

// Joins the unsaved game to whatever other tabs have saved since.
fn catch_up() {
  held = @unsaved else return
  latest = Storage.get(:local, slot_key)
  if latest == held.base { return }

  // If the storage has been cleared, there's nothing to undo.
  var joined = held.progress
  if latest is some(text) {
    joined = progress_in(text)
    joined.join(held.base.map(progress_in) else Progress(), held.progress)
  }

  @unsaved = Unsaved { progress: joined, base: latest }
}

fn progress_in(text: Str) -> Progress { read_save(text) else in_place_of_unreadable() }

fn save_again() {
  catch_up()
  held = @unsaved else return
  @store.set(held.progress)
  if not @store.has_failed { @unsaved = none }
}

// This doesn't save, since the other tab may be about to save again, and a browser has no lock.
live other_tabs = storage.watch(slot_key, on.outside_change: catch_up())

// Nothing tells a page that there's room again. A hidden tab leaves the save to the one in use.
task wait_for_room {
  run while @state == :unsaved

  window.on_pagehide(_ => save_again())
  loop {
    await sleep(3s)
    if Window.is_visible() { save_again() }
  }
}
