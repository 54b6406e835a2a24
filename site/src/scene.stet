// What's going on in the tree, and what a click on a person does there.
import ./game
import ./rules/family { Pair, Person, pair_of }

pub type Scene = waiting | speaking(Person) | asked(Pair)

pub var current = Scene.waiting

pub live asked: Pair? = if @current is :asked(pair) { pair } else { none }

pub live speaker: Person? = match @current {
  :speaking(person) => person
  :asked(pair) => pair.speaker
  else => none
}

pub fn clear() { @current = :waiting }

pub fn ask(pair: Pair) {
  game.hear(pair)
  @current = :asked(pair)
}

// The speaker stays until they're picked again, so that it takes one click to ask about each
// person.
pub fn pick(person: Person) {
  first = @speaker else {
    @current = :speaking(person)
    return
  }

  if pair_of(first, person) is some(pair) { ask(pair) } else { clear() }
}
