// The game's steps, each of which is saved as it's taken.
import ./rules/definition { Definition }
import ./rules/family { Pair, Person }
import ./rules/language { Language, Word }
import ./rules/notebook { Notebook, Refusal }
import ./rules/verses { Verse }
import ./save

// Each tab has its own, so that another tab can't change the language in the middle of a verse.
pub var language = save.progress.last_language

pub live notebook = notebook_in(@language)

pub live arrivals = @notebook.arrivals()

pub live losses = save.progress.losses

pub fn notebook_in(wanted: Language) -> Notebook { save.progress.notebook(wanted) }

pub fn begun() -> List<Language> { save.progress.begun() }

pub fn pick_surprise() -> Language {
  choices = save.progress.surprises()
  choices[Random.below(choices.size)]
}

pub fn known_term(pair: Pair) -> Word? { @notebook.known_term(@language, pair) }

pub fn has_finished(wanted: Language) -> Bool { notebook_in(wanted).has_finished(wanted) }

pub fn choose_language(wanted: Language) {
  @language = wanted
  save.change(saved => saved.choose(wanted))
}

pub fn hear(pair: Pair) {
  current = @language
  save.change(saved => saved.hear(current, pair))
}

pub fn revise(word: Word, rewrite: pure fn(edit Definition)) {
  save.change(saved => {
    var draft = saved.notebook(word.language()).draft(word)
    rewrite(edit draft)
    saved.revise(word, draft)
  })
}

// Returns a pair that the word's draft gets wrong, or none if the draft has been accepted.
pub fn submit(word: Word) -> Pair? { save.change(saved => saved.submit(word)) }

pub fn toggle_guest(verse: Verse, person: Person) {
  save.change(saved => saved.toggle_guest(verse, person))
}

// Returns none if the verse has been sung.
pub fn sing(verse: Verse, brought: [Person]) -> Refusal? {
  save.change(saved => saved.sing(verse, brought))
}

pub fn forget_language() {
  current = @language
  save.change(saved => saved.forget(current))
}

pub fn dismiss_losses() { save.change(saved => saved.dismiss_losses()) }
