// The player's progress, which is saved in the browser.
import storage
import ./rules/definition { Definition }
import ./rules/family { Pair, Person }
import ./rules/language { Language, Word }
import ./rules/notebook { Notebook, Refusal }
import ./rules/progress { Loss, Progress, read_save }
import ./rules/verses { Verse }

live store = storage.slot("what-do-i-call-her", Progress(), from_text: read_save)

// Each tab has its own, so that another tab can't change the language in the middle of a verse.
pub var language = @store.value.last_language

pub live notebook = notebook_in(@language)

pub live arrivals = @notebook.arrivals()

// If storage is full, an unreadable save stays there while the game goes on without it.
live is_all_lost = @store.is_unreadable and @store.found is none

pub live losses = if @is_all_lost { Set.of([Loss.other]) } else { @store.value.losses }

// The first change replaces a save that can't be read at all, so it has to record that loss.
fn change<R: Owned>(make_change: pure fn(edit Progress) -> R) -> R {
  if @is_all_lost { @store.change(saved => saved.note_loss(:other)) }
  @store.change(make_change)
}

pub fn notebook_in(wanted: Language) -> Notebook { @store.value.notebook(wanted) }

pub fn begun() -> List<Language> { @store.value.begun() }

pub fn pick_surprise() -> Language {
  choices = @store.value.surprises()
  choices[Random.below(choices.size)]
}

pub fn known_term(pair: Pair) -> Word? { @notebook.known_term(@language, pair) }

pub fn has_finished(wanted: Language) -> Bool { notebook_in(wanted).has_finished(wanted) }

pub fn choose_language(wanted: Language) {
  @language = wanted
  change(saved => saved.choose(wanted))
}

pub fn hear(pair: Pair) {
  current = @language
  change(saved => saved.hear(current, pair))
}

pub fn revise(word: Word, rewrite: pure fn(edit Definition)) {
  change(saved => {
    var draft = saved.notebook(word.language()).draft(word)
    rewrite(edit draft)
    saved.revise(word, draft)
  })
}

// Returns a pair that the word's draft gets wrong, or none if the draft has been accepted.
pub fn submit(word: Word) -> Pair? { change(saved => saved.submit(word)) }

pub fn toggle_guest(verse: Verse, person: Person) {
  change(saved => saved.toggle_guest(verse, person))
}

// Returns none if the verse has been sung.
pub fn sing(verse: Verse, brought: [Person]) -> Refusal? {
  change(saved => saved.sing(verse, brought))
}

pub fn forget_language() {
  current = @language
  change(saved => saved.forget(current))
}

pub fn dismiss_losses() { change(saved => saved.dismiss_losses()) }
