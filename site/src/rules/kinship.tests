import ./family { Household, Pair, Person, all_pairs, households }

fn of(speaker: Person, other: Person) -> Kinship { kinship(Pair { speaker, other }) }

test "a mother's sister's son is seen in all six ways" {
  expect of(:una, :joss) == Kinship {
    generation: :level,
    link: :sisters,
    side: :mothers,
    sex: :male,
    likeness: :unlike,
    age: :older,
  }

  expect distance(Pair { speaker: :una, other: :joss }) == 3
}

test "an aunt can be younger than her niece" {
  expect of(:lena, :zia).generation == :above and of(:lena, :zia).age == :younger
  expect of(:zia, :lena).generation == :below and of(:zia, :lena).age == :older
}

test "a side is the parent that the route starts with, even if it ends in a marriage" {
  expect of(:una, :mira).side == :mothers
  expect of(:una, :dov).side == :mothers
  expect of(:una, :dela).side == :fathers
  expect of(:una, :eve).side == :fathers
  expect of(:mira, :sana).side == :neither
  expect of(:mira, :dela).side == :neither
  expect of(:mira, :una).side == :neither
}

// What follows is a second way to work out a kinship. It uses ancestors and households, and
// knows no routes.

fn parents_of(person: Person) -> List<Person> {
  home = households.first_where(it => it.children.has(person)) else return []
  [home.mother, home.father]
}

fn self_and_ancestors(person: Person) -> List<Person> {
  [person] + parents_of(person).flat_map(self_and_ancestors)
}

fn are_siblings(a: Person, b: Person) -> Bool {
  a != b and households.any(home => home.children.has(a) and home.children.has(b))
}

fn link_by_ancestors(a: Person, b: Person) -> Link {
  if self_and_ancestors(a).has(b) or self_and_ancestors(b).has(a) { return :line }
  if are_siblings(a, b) { return :siblings }
  for x in self_and_ancestors(a) {
    for y in self_and_ancestors(b) {
      if not are_siblings(x, y) { continue }
      if x.sex != y.sex { return :crossed }
      return if x.sex == :female { :sisters } else { :brothers }
    }
  }

  :marriage
}

// People are listed a generation at a time, from the oldest.
fn row_of(person: Person) -> Int {
  [Person.hal, :lev, :gus, :fia].count(first => Int(first) <= Int(person))
}

fn members(home: Household) -> List<Person> { home.children + [home.mother, home.father] }

// The people, and all who share one of these households with any of them.
fn widened(people: Set<Person>, homes: [Household]) -> Set<Person> {
  var wider = people
  for home in homes {
    if not members(home).any(member => people.has(member)) { continue }
    for member in members(home) { wider.add(member) }
  }

  wider
}

// Without the household that the speaker was born into, the family falls into parts. A parent's
// side is the part that has that parent, in-laws and all.
fn side_of_parent(speaker: Person, parent: Person) -> Set<Person> {
  other_homes = households.filter(home => not home.children.has(speaker))
  var part = Set.of([parent])
  for _ in other_homes { part = widened(part, other_homes) }
  part
}

fn side_by_households(speaker: Person, other: Person) -> Side {
  [mother, father] = parents_of(speaker) else return :neither
  if side_of_parent(speaker, mother).has(other) { return :mothers }
  if side_of_parent(speaker, father).has(other) { :fathers } else { :neither }
}

fn distance_by_households(speaker: Person, other: Person) -> Int {
  var near = Set.of([speaker])
  for steps in 1..=households.size {
    near = widened(near, households)
    if near.has(other) { return steps }
  }

  panic("everyone is related")
}

test "every pair's link and generation agree with their ancestors" {
  for pair in all_pairs() {
    found = kinship(pair)
    expect found.link == link_by_ancestors(pair.speaker, pair.other)

    rows_down = (row_of(pair.other) - row_of(pair.speaker)).clamp(-2, 2)
    expect found.generation == Generation.all[rows_down + 2]
  }
}

test "a blood relative is on the side of the one parent who shares their blood" {
  for pair in all_pairs().filter(it => kinship(it).link != :marriage) {
    through = parents_of(pair.speaker)
      .filter(parent => parent == pair.other or link_by_ancestors(parent, pair.other) != :marriage)
    expect kinship(pair).side == match through {
      [parent] => if parent.sex == :female { Side.mothers } else { :fathers }
      else => :neither
    }
  }
}

test "every pair's side and distance agree with the households, for in-laws too" {
  for pair in all_pairs() {
    expect kinship(pair).side == side_by_households(pair.speaker, pair.other)
    expect distance(pair) == distance_by_households(pair.speaker, pair.other)
  }
}
