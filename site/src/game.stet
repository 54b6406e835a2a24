// The player's progress, which is saved in the browser.
import json { Json }
import storage
import ./rules/definition { Definition }
import ./rules/family { Pair, Person }
import ./rules/language { Language, Word }
import ./rules/notebook { Notebook, Refusal }
import ./rules/verses { Verse }

data Saved { last_language: Language = :nuli, notebooks: Map<Language, Notebook> = Map() }
Saved is Json

live store = storage.slot("what-do-i-call-her", Saved {})

// Each tab has its own, so that another tab can't change the language in the middle of a verse.
pub var language = @store.value.last_language

pub live notebook = notebook_in(@language)

pub live arrivals = @notebook.arrivals()

pub fn notebook_in(wanted: Language) -> Notebook {
  @store.value.notebooks.get(wanted) else Notebook()
}

pub fn known_term(pair: Pair) -> Word? { @notebook.known_term(@language, pair) }

pub fn has_finished(wanted: Language) -> Bool { notebook_in(wanted).has_finished(wanted) }

pub fn choose_language(wanted: Language) {
  @language = wanted
  @store.change(saved => saved.last_language = wanted)
}

fn write<R: Owned>(change: pure fn(edit Notebook) -> R) -> R {
  current = @language
  @store.change(saved => change(edit saved.notebooks.get_or_insert(current, Notebook())))
}

pub fn hear(pair: Pair) { write(book => book.hear(pair)) }

pub fn revise(word: Word, change: pure fn(edit Definition)) {
  write(book => {
    var draft = book.draft(word)
    change(edit draft)
    book.revise(word, draft)
  })
}

// Returns a pair that the word's draft gets wrong, or none if the draft has been accepted.
pub fn submit(word: Word) -> Pair? { write(book => book.submit(word)) }

// Returns none if the verse has been sung.
pub fn sing(verse: Verse, brought: [Person]) -> Refusal? {
  write(book => book.sing(verse, brought))
}

pub fn forget_language() { write(book => book = Notebook()) }
