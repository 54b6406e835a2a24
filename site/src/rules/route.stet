// The way from one relative to another, such as "mother, then sister, then son".
import ./family { Household, Pair, Person, households }

pub table Move | rise: Int {
  parent       | 1
  sibling      | 0
  spouse       | 0
  child        | -1
}

// One step between two members of a household. `to` is `from`'s parent, sibling, spouse or child.
pub data Step { from: Person, to: Person, move: Move }

fn steps_within(home: Household, from: Person) -> List<Step> {
  parents = [home.mother, home.father]
  is_parent = parents.has(from)
  if not is_parent and not home.children.has(from) { return [] }

  to_parents = parents.map(to => Step { from, to, move: if is_parent { :spouse } else { :parent } })
  to_children =
    home.children.map(to => Step { from, to, move: if is_parent { :child } else { :sibling } })
  (to_parents + to_children).filter(step => step.to != from)
}

const steps_from = Person.all.map(person => households.flat_map(home => steps_within(home, person)))

// The shortest route from `speaker` to each person. No marriage joins two people who were related
// already, so there's never a tie for the shortest.
pub fn routes_from(speaker: Person) -> Map<Person, List<Step>> {
  var routes = Map<Person, List<Step>>(), waiting = Deque<Person>()
  routes[speaker] = []
  waiting.push_back(speaker)
  while waiting.pop_front() is some(person) {
    for step in steps_from[Int(person)] {
      if routes.has(step.to) { continue }
      routes[step.to] = routes[person] + [step]
      waiting.push_back(step.to)
    }
  }

  routes
}

pub fn route(pair: Pair) -> List<Step> { routes_from(pair.speaker)[pair.other] }

table noun(move: Move, sex: family.Sex) -> Str {
  :parent  | :female => "mother"
  :parent  | :male   => "father"
  :sibling | :female => "sister"
  :sibling | :male   => "brother"
  :spouse  | :female => "wife"
  :spouse  | :male   => "husband"
  :child   | :female => "daughter"
  :child   | :male   => "son"
}

// The route in English, such as "her mother’s sister’s son".
pub fn in_english(pair: Pair) -> Text {
  nouns = route(pair).map(step => noun(step.move, step.to.sex))
  "{pair.speaker.sex.possessive} {nouns.join("’s ")}"
}
