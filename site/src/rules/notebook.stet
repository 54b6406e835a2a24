// All that the player has heard, written, chosen and sung in one language.
import json { Json }
import ./clues { can_be_asked }
import ./definition { Definition }
import ./family { Pair, Person, baby, pair_of }
import ./guests { Objection, guests, is_invited, objection_to }
import ./joining/collections { join_list, join_map, join_set }
import ./judge { find_mistake, is_mistaken }
import ./kinship { kinship }
import ./language { Language, Word }
import ./verses { Verse, lullaby }

part joining/notebooks

pub type Notebook {
  // The pairs that have been asked, in the order that they were first heard.
  pub readonly heard: List<Pair> = [],
  pub readonly drafts: Map<Word, Definition> = Map(),
  pub readonly accepted: Map<Word, Definition> = Map(),
  // Whom the player has chosen to bring for each verse, rightly or wrongly.
  pub readonly chosen: Set<(Verse, Person)> = Set(),
  pub readonly sung: List<Verse> = [],
  // The size of `heard` when the latest verse was sung. An older save doesn't have it.
  heard_when_sung: Size? = none,
}
  // No definition that's been accepted gets any pair wrong.
  claim every word, definition in @accepted { find_mistake(definition, word) is none }

  // No verse has been sung before its words were defined.
  claim every verse in @sung { has_words(@accepted, verse) }

  // The baby has never been heard, since that would give a verse away.
  claim every pair in @heard { pair.speaker != baby }

  // No pair is listed twice.
  // allow(slow-guard): there are only 2,070 pairs, and the test stops at the first repeat.
  claim every later in 0..@heard.size { not @heard[..later].has(@heard[later]) }

  // No verse is listed twice.
  // allow(slow-guard): a lullaby has at most seven verses.
  claim every later in 0..@sung.size { not @sung[..later].has(@sung[later]) }

pub Notebook is Json

pub fn Notebook.new() -> Notebook {
  claim result.heard.is_empty() and result.drafts.is_empty()
  claim result.accepted.is_empty() and result.chosen.is_empty() and result.sung.is_empty()

  Notebook {}
}

// Whether it's as it was before any change, even one that was undone.
pub fn Notebook.is_untouched(self) -> Bool { self == Notebook() }

// Whether it has nothing to go back to. A draft of one blank meaning is as good as none, but one of
// several blank meanings counts.
pub fn Notebook.is_empty(self) -> Bool {
  @heard.is_empty()
    and @drafts.all((_, draft) => draft == Definition {})
    and @accepted.is_empty()
    and @chosen.is_empty()
    and @sung.is_empty()
}

fn has_words(accepted: Map<Word, Definition>, verse: Verse) -> Bool {
  accepted.has(verse.word()) and accepted.has(verse.reply() else verse.word())
}

pub fn Notebook.knows(self, word: Word) -> Bool { @accepted.has(word) }

pub fn Notebook.knows_words_of(self, verse: Verse) -> Bool {
  claim result == every word in verse.words() { @accepted.has(word) }

  has_words(@accepted, verse)
}

// Whether all that's left to do for the verse is to bring its guests.
pub fn Notebook.can_gather(self, verse: Verse) -> Bool {
  @knows_words_of(verse) and not @sung.has(verse)
}

// Those who have come to the cradle, in the order that they came.
pub fn Notebook.arrivals(self) -> List<Person> {
  claim every person: Person {
    result.has(person) == any verse in @sung { is_invited(verse, person) }
  }

  @sung.flat_map(guests)
}

pub fn Notebook.has_finished(self, language: Language) -> Bool {
  claim result == every verse: Verse { verse.language() != language or @sung.has(verse) }

  lullaby(language).all(verse => @sung.has(verse))
}

// How many pairs had been heard when the latest verse was sung, which the ending gives.
pub fn Notebook.heard_by_last_verse(self) -> Size {
  if @sung.is_empty() { 0 } else { @heard_when_sung else @heard.size }
}

// Once a word is defined, that's its draft for good, even if another tab was still revising it.
pub fn Notebook.draft(self, word: Word) -> Definition {
  claim if @knows(word) {
    @accepted.get(word) == result
  } else {
    result == (@drafts.get(word) else Definition {})
  }

  // So the page never gives a wrong meaning for a word that it calls defined.
  claim if @knows(word) {
    every pair: Pair { not is_mistaken(result, word, pair) }
  }

  @accepted.get(word) else (@drafts.get(word) else Definition {})
}

// The pair's word, if the player has heard it or can tell it from a definition. What the baby would
// say is the lullaby's puzzle, so that stays hidden until its verse has been sung.
pub fn Notebook.known_term(self, language: Language, pair: Pair) -> Word? {
  claim if result is some(word) { word == language.term(pair) }
  claim if pair.speaker == baby {
    (result is not none) == any verse in @sung { verse.word() == language.term(pair) }
  } else {
    (result is not none) == (@heard.has(pair) or @accepted.has(language.term(pair)))
  }

  word = language.term(pair)
  is_known = if can_be_asked(pair) {
    @knows(word) or @heard.has(pair)
  } else {
    @sung.any(verse => verse.word() == word)
  }

  if is_known { word } else { none }
}

// Those of `people` whom the player knows to call `other` by this word, in the same order.
pub fn Notebook.callers(self, word: Word, other: Person, people: [Person]) -> List<Person> {
  // Whoever is listed does call them that.
  claim every person in result {
    people.has(person) and person != other and word.is_used_for(Pair { speaker: person, other })
  }

  // Once the word is defined, only the baby can be left out, and only until its verse is sung.
  spec is_sung = any verse in @sung { verse.word() == word }
  claim every pair: Pair {
    if pair.other == other and people.has(pair.speaker) and word.is_used_for(pair) {
      if @knows(word) and (pair.speaker != baby or is_sung) { result.has(pair.speaker) }
    }
  }

  // They keep their order, and nobody is counted more often than they were given.
  claim result == people.filter(person => result.has(person))

  // The list gives no verse away.
  claim if result.has(baby) { is_sung }

  people.filter(person => {
    pair_of(person, other) is some(pair) and @known_term(word.language(), pair) == word
  })
}

pub fn Notebook.hear(edit self, pair: Pair) {
  spec is_new = pair.speaker != baby and not old @heard.has(pair)
  claim @heard == if is_new { old @heard + [pair] } else { old @heard }
  claim @heard_by_last_verse() == old @heard_by_last_verse()
  claim identical(self, Notebook { ..old self, heard: @heard, heard_when_sung: @heard_when_sung })

  if not can_be_asked(pair) or @heard.has(pair) { return }

  // An older save keeps the number that it has given until now.
  if not @sung.is_empty() { @heard_when_sung = @heard_by_last_verse() }
  @heard.push(pair)
}

// The heard pairs that use this word, or that its draft wrongly picks. Those that the draft gets
// wrong come first, and otherwise the latest do.
pub fn Notebook.evidence(self, word: Word) -> List<Pair> {
  claim every pair: Pair {
    result.has(pair)
      == (@heard.has(pair) and (word.is_used_for(pair) or @draft(word).picks(kinship(pair))))
  }

  // The page lists each of these under its word, so none may be the baby's.
  claim every pair in result { pair.speaker != baby }

  draft = @draft(word)
  relevant = @heard.filter(pair => word.is_used_for(pair) or is_mistaken(draft, word, pair))
  relevant.reversed().sorted_by(pair => not is_mistaken(draft, word, pair))
}

pub fn Notebook.revise(edit self, word: Word, take draft: Definition) {
  claim @drafts.get(word) == draft
  claim every other: Word {
    other == word or @drafts.get(other) == (old @drafts).get(other)
  }

  claim identical(self, Notebook { ..old self, drafts: @drafts })

  @drafts[word] = draft
}

// Accepts the word's draft, or else returns one pair that it gets wrong.
pub fn Notebook.submit(edit self, word: Word) -> Pair? {
  spec draft = old @draft(word)
  claim (result is none) == every pair: Pair { not is_mistaken(draft, word, pair) }
  claim if result is some(pair) {
    is_mistaken(draft, word, pair) and identical(self, old self)
  } else {
    @accepted.get(word) == draft
  }

  claim every other: Word {
    other == word or @accepted.get(other) == (old @accepted).get(other)
  }

  claim identical(self, Notebook { ..old self, accepted: @accepted })

  definition = @draft(word)
  if find_mistake(definition, word) is some(pair) { return pair }
  @accepted[word] = definition
  none
}

// Chooses someone for a verse, or sends them back if they'd been chosen.
pub fn Notebook.toggle_guest(edit self, verse: Verse, person: Person) {
  claim every choice: (Verse, Person) {
    (@chosen.has(choice) != (old @chosen).has(choice)) == (choice == (verse, person))
  }

  claim identical(self, Notebook { ..old self, chosen: @chosen })

  if @chosen.has((verse, person)) {
    @chosen.swap_remove((verse, person))
  } else {
    @chosen.add((verse, person))
  }
}

pub type Refusal = words_unknown | wrong_guests(Objection)

// Sings the verse with the people who were brought, or else says why it can't be sung.
pub fn Notebook.sing(edit self, verse: Verse, brought: [Person]) -> Refusal? {
  spec are_right = every person: Person { brought.has(person) == is_invited(verse, person) }
  claim (result is none) == (old @knows_words_of(verse) and are_right)
  claim if result is none { @sung.has(verse) } else { identical(self, old self) }

  // It joins the end of those sung before, and nothing else changes.
  spec is_new = result is none and not old @sung.has(verse)
  claim @sung == if is_new { old @sung + [verse] } else { old @sung }
  claim @heard_by_last_verse() == if is_new { @heard.size } else { old @heard_by_last_verse() }
  claim identical(self, Notebook { ..old self, sung: @sung, heard_when_sung: @heard_when_sung })

  // The reason that's given is the true one.
  claim (result == :words_unknown) == not old @knows_words_of(verse)
  claim if result is some(:wrong_guests(objection)) { objection_to(verse, brought) == objection }

  if not @knows_words_of(verse) { return :words_unknown }
  if objection_to(verse, brought) is some(objection) { return :wrong_guests(objection) }
  if @sung.has(verse) { return none }
  @sung.push(verse)
  @heard_when_sung = @heard.size
  none
}
