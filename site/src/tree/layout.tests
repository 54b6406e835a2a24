import ../rules/family { all_pairs }
import ../rules/route { route }

test "everyone has one seat, inside the picture and clear of everyone else" {
  expect reading_order.sorted_by(person => Int(person)) == Person.all
  for pair in all_pairs() {
    (a, b) = (place(pair.speaker), place(pair.other))
    expect 30.0 < a.x < width - 30.0 and 30.0 < a.y < height - 70.0
    expect a.y != b.y or (a.x - b.x).abs() >= column_width
  }
}

test "a row is a generation" {
  for pair in all_pairs() {
    rise = route(pair).sum(step => step.move.rise)
    expect place(pair.speaker).y - place(pair.other).y == F64(rise) * row_height
  }
}

test "no two households' lines run into each other" {
  spans = family.households.map(home => {
    xs = home.children.map(child => place(child).x) + [knot(home).x]
    (knot(home).y, xs.min() else 0.0, xs.max() else 0.0)
  })

  for i, (y, left, right) in spans {
    for (other_y, other_left, other_right) in spans[..i] {
      expect y != other_y or right < other_left or other_right < left
    }
  }
}

test "a household's lines join the parents, and drop from between them to each child" {
  home = Household { mother: :lena, father: :gus, children: [:fia, :pip] }
  expect branches(home) == "M 114 500 H 50 M 82 500 V 590 H 50 V 636 M 82 500 V 590 H 114 V 636"
}

test "a thread follows the branches up, across and down" {
  expect thread(Pair { speaker: :fia, other: :joss })
    == "M 50 636 V 590 H 82 V 500 H 114 V 454 H 178 V 500"
  expect thread(Pair { speaker: :dov, other: :bea }) == "M 178 364 H 210 V 454 H 242 V 500"
  expect thread(Pair { speaker: :mira, other: :teo }) == "M 498 364 H 562"
}

test "the rug has a separate seat for every relative" {
  seats = List.filled_by(45, rug_seat)
  for i, seat in seats {
    expect seats[..i].all(other => max((other.x - seat.x).abs(), (other.y - seat.y).abs()) >= 30.0)
  }
}
