// All that's saved: a notebook for each language, which language was chosen last, and what's been
// lost.
import json { Json }
import ./definition { Definition }
import ./family { Pair, Person, baby }
import ./guests { objection_to }
import ./invention { Number }
import ./joining/collections { join_set }
import ./judge { find_mistake }
import ./language { Language, Word, invented_languages }
import ./notebook { Notebook, Refusal, undoes_nothing }
import ./verses { Verse }

part reading, joining/saves

// Something that was thrown away: a notebook or anything else that couldn't be read, or play that
// couldn't be saved until another tab had changed its notebook.
pub type Loss = notebook(Language) | unreadable_text | unsaved(Language)
pub Loss is Json { unreadable_text as "other" }

pub type Progress {
  pub readonly last_language: Language = :nuli,
  notebooks: Map<Language, Notebook> = Map(),
  // These are saved until the player has seen them, since the next save replaces the damaged one.
  pub readonly losses: Set<Loss> = Set(),
}
  // A language's notebook has only that language's words and verses.
  // allow(slow-guard): it looks at each word and verse in the save just once.
  claim every language, notebook in @notebooks { is_written_in(notebook, language) }

pub Progress is Json { is_saved = true }

fn is_written_in(notebook: Notebook, language: Language) -> Bool {
  notebook.drafts.all((word, _) => word.language() == language)
    and notebook.accepted.all((word, _) => word.language() == language)
    and notebook.chosen.all(((verse, _)) => verse.language() == language)
    and notebook.sung.all(verse => verse.language() == language)
}

pub fn Progress.new() -> Progress { Progress {} }

pub fn Progress.notebook(self, language: Language) -> Notebook {
  claim is_written_in(result, language)

  @notebooks.get(language) else Notebook()
}

// The numbers that have anything in their notebooks.
pub fn Progress.begun(self) -> List<Language> {
  claim every language: Language {
    result.has(language) == (language is :invented(_) and not @notebook(language).is_empty())
  }

  invented_languages().filter(language => not @notebook(language).is_empty())
}

// What "Surprise me" picks from: the numbers whose notebooks are empty, or all of them if none is.
pub fn Progress.surprises(self) -> List<Language> {
  spec is_all_begun = every number: Number { not @notebook(:invented(number)).is_empty() }
  claim not result.is_empty()
  claim every language: Language {
    result.has(language)
      == (language is :invented(_) and (is_all_begun or @notebook(language).is_empty()))
  }

  empty = invented_languages().filter(language => @notebook(language).is_empty())
  if empty.is_empty() { invented_languages() } else { empty }
}

// Nothing has changed, except perhaps this language's notebook.
spec fn keeps_rest_of_save(language: Language, before: Progress, after: Progress) -> Bool {
  after.last_language == before.last_language
    and identical(after.losses, before.losses)
    and every other: Language {
      other == language or identical(after.notebooks.get(other), before.notebooks.get(other))
    }
}

// The notebook still has all that the player had heard, defined and sung.
spec fn loses_nothing(before: Notebook, after: Notebook) -> Bool {
  (every pair in before.heard { after.heard.has(pair) })
    and (every word: Word { not before.knows(word) or after.knows(word) })
    and (every verse in before.sung { after.sung.has(verse) })
}

type Part = heard | drafts | accepted | chosen | sung

// Every other part of the notebook is as it was.
spec fn keeps_rest_of_notebook(part: Part, before: Notebook, after: Notebook) -> Bool {
  (part == :heard or identical(after.heard, before.heard))
    and (part == :drafts or identical(after.drafts, before.drafts))
    and (part == :accepted or identical(after.accepted, before.accepted))
    and (part == :chosen or identical(after.chosen, before.chosen))
    and (part == :sung or identical(after.sung, before.sung))
    and (part == :sung or after.heard_by_last_verse() == before.heard_by_last_verse())
}

// At most one part of one notebook has changed, and nothing that the player had is lost.
spec fn is_harmless_step(
  language: Language,
  part: Part,
  before: Progress,
  after: Progress,
) -> Bool {
  keeps_rest_of_save(language, before, after)
    and keeps_rest_of_notebook(part, before.notebook(language), after.notebook(language))
    and loses_nothing(before.notebook(language), after.notebook(language))
}

pub fn Progress.choose(edit self, language: Language) {
  claim identical(self, Progress { ..old self, last_language: language })

  @last_language = language
}

pub fn Progress.note_loss(edit self, loss: Loss) {
  claim every other: Loss {
    @losses.has(other) == (other == loss or (old @losses).has(other))
  }

  claim identical(self, Progress { ..old self, losses: @losses })

  @losses.add(loss)
}

pub fn Progress.dismiss_losses(edit self) {
  claim @losses.is_empty() and identical(self, Progress { ..old self, losses: @losses })

  @losses = Set()
}

pub fn Progress.hear(edit self, language: Language, pair: Pair) {
  spec before = old @notebook(language)
  claim is_harmless_step(language, :heard, old self, self)
  claim every other: Pair {
    @notebook(language).heard.has(other)
      == if other == pair { pair.speaker != baby } else { before.heard.has(other) }
  }

  @notebooks.get_or_insert(language, Notebook()).hear(pair)
}

// A word or a verse goes in its own language's notebook, whichever language is being played.

pub fn Progress.revise(edit self, word: Word, take draft: Definition) {
  spec before = old @notebook(word.language())
  claim is_harmless_step(word.language(), :drafts, old self, self)
  claim @notebook(word.language()).drafts.get(word) == draft
  claim every other: Word {
    other == word or @notebook(word.language()).drafts.get(other) == before.drafts.get(other)
  }

  @notebooks.get_or_insert(word.language(), Notebook()).revise(word, draft)
}

pub fn Progress.submit(edit self, word: Word) -> Pair? {
  spec before = old @notebook(word.language())
  claim is_harmless_step(word.language(), :accepted, old self, self)
  claim result == find_mistake(before.draft(word), word)
  claim every other: Word {
    @notebook(word.language()).knows(other)
      == ((other == word and result is none) or before.knows(other))
  }

  @notebooks.get_or_insert(word.language(), Notebook()).submit(word)
}

pub fn Progress.toggle_guest(edit self, verse: Verse, person: Person) {
  spec language = verse.language()
  spec before = old @notebook(language)
  claim is_harmless_step(language, :chosen, old self, self)
  claim every choice: (Verse, Person) {
    (@notebook(language).chosen.has(choice) != before.chosen.has(choice))
      == (choice == (verse, person))
  }

  @notebooks.get_or_insert(verse.language(), Notebook()).toggle_guest(verse, person)
}

pub fn Progress.sing(edit self, verse: Verse, brought: [Person]) -> Refusal? {
  spec language = verse.language()
  spec before = old @notebook(language)
  claim is_harmless_step(language, :sung, old self, self)
  claim (result is none) == (before.knows_words_of(verse) and objection_to(verse, brought) is none)
  claim every other: Verse {
    @notebook(language).sung.has(other)
      == ((other == verse and result is none) or before.sung.has(other))
  }

  claim @notebook(language).heard_by_last_verse()
    == if result is none and not before.sung.has(verse) {
      before.heard.size
    } else {
      before.heard_by_last_verse()
    }

  claim (result == :words_unknown) == not before.knows_words_of(verse)
  claim if result is some(:wrong_guests(objection)) { objection_to(verse, brought) == objection }

  @notebooks.get_or_insert(verse.language(), Notebook()).sing(verse, brought)
}

pub fn Progress.forget(edit self, language: Language) {
  claim keeps_rest_of_save(language, old self, self)
  claim @notebook(language) == Notebook()

  @notebooks[language] = Notebook()
}
