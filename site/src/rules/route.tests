import ./family { Pair, Person, all_pairs, households }

fn said(speaker: Person, other: Person) -> Text { in_english(Pair { speaker, other }) }

expect said(:una, :mira) == "her mother"
expect said(:teo, :mira) == "his wife"
expect said(:una, :joss) == "her mother’s sister’s son"
expect said(:oda, :pip) == "her daughter’s daughter’s daughter’s son"
expect said(:rafe, :cal) == "his sister’s husband’s sister’s husband"
expect said(:otto, :edda) == "his father’s father’s brother’s daughter"

test "everyone is related to everyone, by a route that's the same in both directions" {
  expect all_pairs().size == 46 * 45
  for pair in all_pairs() {
    there = route(pair).map(step => step.to)
    back = route(pair.reversed()).map(step => step.from)
    expect there.last() == pair.other
    expect there == back.reversed()
  }
}

test "the households form a tree, with no loop that would give a pair two routes" {
  memberships = households.sum(home => 2 + home.children.size)
  expect memberships == Person.all.size + households.size - 1
}

test "parents are a woman and a man, of a likely age" {
  for home in households {
    expect home.mother.sex == :female and home.father.sex == :male
    for child in home.children {
      expect 18 <= home.mother.age - child.age <= 45
      expect 18 <= home.father.age - child.age <= 50
    }
  }
}
