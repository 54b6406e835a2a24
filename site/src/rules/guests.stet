// Who belongs at the cradle for each verse.
import ./definition { Definition }
import ./family { Pair, Person, baby }
import ./judge { find_mistake }
import ./kinship { kinship }
import ./language { Language }
import ./verses { Verse, lullaby }

pub fn is_invited(verse: Verse, person: Person) -> Bool {
  claim result == any pair: Pair {
    pair.speaker == baby and pair.other == person and verse.language().term(pair) == verse.word()
  }

  person != baby and verse.word().is_used_for(Pair { speaker: baby, other: person })
}

pub fn guests(verse: Verse) -> List<Person> {
  claim every person: Person { result.has(person) == is_invited(verse, person) }

  invited_among(Person.all, verse)
}

// This and `count_absent` take any list, or the prover would work out all 46 people's words.
fn invited_among(people: [Person], verse: Verse) -> List<Person> {
  claim every person: Person {
    result.has(person) == (people.has(person) and is_invited(verse, person))
  }

  people.filter(person => is_invited(verse, person))
}

fn count_absent(people: [Person], verse: Verse, brought: [Person]) -> Size {
  claim result == people.count(person => is_invited(verse, person) and not brought.has(person))
  claim (result == 0) == every person: Person {
    not people.has(person) or not is_invited(verse, person) or brought.has(person)
  }

  people.count(person => is_invited(verse, person) and not brought.has(person))
}

// A verse names one person who shouldn't be there, but only counts those who are missing, since
// finding them is the puzzle.
pub type Objection = uninvited(Person) | missing(count: Int)

// Returns none if exactly the right people were brought, in any order.
pub fn objection_to(verse: Verse, brought: [Person]) -> Objection? {
  claim (result is none)
    == every person: Person { brought.has(person) == is_invited(verse, person) }
  claim if result is some(:uninvited(person)) {
    brought.has(person) and not is_invited(verse, person)
  }

  // The caption says "Everyone here belongs", and how many more are to come.
  claim if result is some(:missing(count)) {
    count == Person.all.count(person => is_invited(verse, person) and not brought.has(person))
      and every person in brought { is_invited(verse, person) }
  }

  if brought.first_where(person => not is_invited(verse, person)) is some(stranger) {
    return :uninvited(stranger)
  }

  absent = count_absent(Person.all, verse, brought)
  if absent > 0 { :missing(absent) } else { none }
}

// A player who follows a definition that was accepted is never turned away from the cradle.
pub proof fn definitions_find_the_guests(verse: Verse, definition: Definition, pair: Pair) {
  claim if find_mistake(definition, verse.word()) is none and pair.speaker == baby {
    definition.picks(kinship(pair)) == is_invited(verse, pair.other)
  }
}

// A lullaby leaves nobody out.
pub proof fn every_relative_is_invited(language: Language, person: Person) {
  claim (person != baby) == any verse in lullaby(language) { is_invited(verse, person) }

  if person != baby and language is :invented(_) {
    if language.term(Pair { speaker: baby, other: person }) is :invented(coinage) {
      prove lullaby(language).has(:invented(coinage)) and is_invited(:invented(coinage), person)
    }
  }
}

// Someone who has come to the cradle can't be brought again, so no later verse may need them.
pub proof fn nobody_is_invited_twice(first: Verse, second: Verse, person: Person) {
  claim if first != second and first.language() == second.language() {
    not (is_invited(first, person) and is_invited(second, person))
  }
}

// If an invented verse says what its guests call the baby, they all do.
pub proof fn invented_replies_are_true(verse: Verse, pair: Pair) {
  claim if verse is :invented(_) and verse.reply() is some(reply) {
    if pair.speaker == baby and is_invited(verse, pair.other) {
      verse.language().term(pair.reversed()) == reply
    }
  }
}
