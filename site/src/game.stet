// The player's progress, which is saved in the browser.
import browser
import json
import storage
import ./rules/definition { Definition }
import ./rules/family { Pair, Person }
import ./rules/language { Language, Word }
import ./rules/notebook { Notebook, Refusal }
import ./rules/progress { Loss, Progress, read_save }
import ./rules/verses { Verse }

const slot_key = "what-do-i-call-her"

live store = storage.slot(slot_key, Progress(), from_text: read_save)

// The game as this tab has it, and the stored text that it goes on from.
data Unsaved { progress: Progress, base: Text? }

// After a failed save, the slot stops following other tabs, and won't change what they've saved. So
// the game is kept here until there's room.
var unsaved: Unsaved? = none

live progress = @unsaved?.progress else @store.value

// Each tab has its own, so that another tab can't change the language in the middle of a verse.
pub var language = @store.value.last_language

pub live notebook = notebook_in(@language)

pub live arrivals = @notebook.arrivals()

// If storage is full, an unreadable save stays there while the game goes on without it.
live is_all_lost = @store.is_unreadable and @store.found is none

pub live losses = if @is_all_lost { Set.of([Loss.other]) } else { @progress.losses }

fn change<R: Owned>(make_change: pure fn(edit Progress) -> R) -> R {
  catch_up()
  if edit @unsaved is some(held) {
    outcome = make_change(edit held.progress)
    save_again()
    return outcome
  }

  // The first change replaces a save that can't be read at all, so it has to record that loss.
  if @is_all_lost {
    @store.change(saved => saved.note_loss(:other))
  } else if @losses.has(:other) {
    keep_damaged_text()
  }

  outcome = @store.change(make_change)
  if @store.has_failed {
    @unsaved = Unsaved { progress: @store.value, base: Storage.get(:local, slot_key) }
  }

  outcome
}

// The slot keeps the old text under this key too, but misses a name that only lacks some letters.
fn keep_damaged_text() {
  @store.read_again()
  text = Storage.get(:local, slot_key) else return
  if @store.found is some(found) and json.encode(found) != text {
    _ = Storage.set(:local, "{slot_key}.replaced", text)
  }
}

// This doesn't save, since the other tab may be about to save again, and a browser has no lock.
live other_tabs = storage.watch(slot_key, on.outside_change: catch_up())

// Joins the unsaved game to whatever other tabs have saved since.
fn catch_up() {
  held = @unsaved else return
  latest = Storage.get(:local, slot_key)
  if latest == held.base { return }

  // If the storage has been cleared, there's nothing to undo.
  var joined = held.progress
  if latest is some(text) {
    joined = progress_in(text)
    joined.join(held.base.map(progress_in) else Progress(), held.progress)
  }

  @unsaved = Unsaved { progress: joined, base: latest }
}

fn progress_in(text: Str) -> Progress {
  if read_save(text) is some(found) { return found }
  var fresh = Progress()
  fresh.note_loss(:other)
  fresh
}

fn save_again() {
  catch_up()
  held = @unsaved else return
  @store.set(held.progress)
  if not @store.has_failed { @unsaved = none }
}

// Nothing tells a page that there's room again. A hidden tab leaves the save to the one in use.
task wait_for_room {
  run while @unsaved is not none

  window.on_pagehide(_ => save_again())
  loop {
    await sleep(3s)
    if Window.is_visible() { save_again() }
  }
}

pub fn notebook_in(wanted: Language) -> Notebook { @progress.notebook(wanted) }

pub fn begun() -> List<Language> { @progress.begun() }

pub fn pick_surprise() -> Language {
  choices = @progress.surprises()
  choices[Random.below(choices.size)]
}

pub fn known_term(pair: Pair) -> Word? { @notebook.known_term(@language, pair) }

pub fn has_finished(wanted: Language) -> Bool { notebook_in(wanted).has_finished(wanted) }

pub fn choose_language(wanted: Language) {
  @language = wanted
  change(saved => saved.choose(wanted))
}

pub fn hear(pair: Pair) {
  current = @language
  change(saved => saved.hear(current, pair))
}

pub fn revise(word: Word, rewrite: pure fn(edit Definition)) {
  change(saved => {
    var draft = saved.notebook(word.language()).draft(word)
    rewrite(edit draft)
    saved.revise(word, draft)
  })
}

// Returns a pair that the word's draft gets wrong, or none if the draft has been accepted.
pub fn submit(word: Word) -> Pair? { change(saved => saved.submit(word)) }

pub fn toggle_guest(verse: Verse, person: Person) {
  change(saved => saved.toggle_guest(verse, person))
}

// Returns none if the verse has been sung.
pub fn sing(verse: Verse, brought: [Person]) -> Refusal? {
  change(saved => saved.sing(verse, brought))
}

pub fn forget_language() {
  current = @language
  change(saved => saved.forget(current))
}

pub fn dismiss_losses() { change(saved => saved.dismiss_losses()) }
