import ./family { Pair, Person, all_pairs, households }

fn of(speaker: Person, other: Person) -> Kinship { kinship(Pair { speaker, other }) }

test "a mother's sister's son is seen in all six ways" {
  expect of(:una, :joss) == Kinship {
    generation: :level,
    link: :sisters,
    side: :mothers,
    sex: :male,
    likeness: :unlike,
    age: :older,
  }

  expect distance(Pair { speaker: :una, other: :joss }) == 3
}

test "an aunt can be younger than her niece" {
  expect of(:lena, :zia).generation == :above and of(:lena, :zia).age == :younger
  expect of(:zia, :lena).generation == :below and of(:zia, :lena).age == :older
}

test "a side is the parent that the route starts with, even if it ends in a marriage" {
  expect of(:una, :mira).side == :mothers
  expect of(:una, :dov).side == :mothers
  expect of(:una, :dela).side == :fathers
  expect of(:una, :eve).side == :fathers
  expect of(:mira, :sana).side == :neither
  expect of(:mira, :dela).side == :neither
  expect of(:mira, :una).side == :neither
}

// What follows is a second way to work out a kinship. It uses ancestors, and knows no routes.

fn parents_of(person: Person) -> List<Person> {
  home = households.first_where(it => it.children.has(person)) else return []
  [home.mother, home.father]
}

fn self_and_ancestors(person: Person) -> List<Person> {
  [person] + parents_of(person).flat_map(self_and_ancestors)
}

fn are_siblings(a: Person, b: Person) -> Bool {
  a != b and households.any(home => home.children.has(a) and home.children.has(b))
}

fn link_by_ancestors(a: Person, b: Person) -> Link {
  if self_and_ancestors(a).has(b) or self_and_ancestors(b).has(a) { return :line }
  if are_siblings(a, b) { return :siblings }
  for x in self_and_ancestors(a) {
    for y in self_and_ancestors(b) {
      if not are_siblings(x, y) { continue }
      if x.sex != y.sex { return :crossed }
      return if x.sex == :female { :sisters } else { :brothers }
    }
  }

  :marriage
}

// People are listed a generation at a time, from the oldest.
fn row_of(person: Person) -> Int {
  [Person.hal, :lev, :gus, :fia].count(first => Int(first) <= Int(person))
}

test "every pair's link, generation and side agree with their ancestors" {
  for pair in all_pairs() {
    found = kinship(pair)
    expect found.link == link_by_ancestors(pair.speaker, pair.other)

    rows_down = (row_of(pair.other) - row_of(pair.speaker)).clamp(-2, 2)
    expect found.generation == Generation.all[rows_down + 2]

    if found.link == :marriage { continue }
    through = parents_of(pair.speaker)
      .filter(parent => parent == pair.other or link_by_ancestors(parent, pair.other) != :marriage)
    expect found.side == match through {
      [parent] => if parent.sex == :female { Side.mothers } else { :fathers }
      else => :neither
    }
  }
}
