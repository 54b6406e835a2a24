// Where everything is in the picture of the family tree, in the units of its viewBox.
import ../rules/family { Household, Pair, Person, birth_home }
import ../rules/route { Step, route }

pub const width = 1060.0
pub const height = 720.0
pub const row_height = 136.0
pub const row_count = 5

const column_width = 64.0
const first_column = 50.0
const first_row = 92.0

// The line that joins siblings runs this far above their faces.
const bar_rise = 46.0

pub data Point { x: F64, y: F64 }

// Each row is a generation, in which couples sit side by side above the middle of their children.
const seating: List<List<(Person, F64)>> = [
  [(:bram, 2.25), (:oda, 3.25), (:yeva, 11.75), (:tor, 12.75)],
  [
    (:hal, 0.0), (:runa, 1.0), (:ivo, 2.75), (:gret, 4.5), (:anso, 5.5),
    (:dela, 9.5), (:osk, 10.5), (:vida, 12.25), (:jory, 14.0), (:wen, 15.0),
  ],
  [
    (:lev, 0.0), (:cora, 1.0), (:dov, 2.0), (:sana, 3.0), (:pia, 4.0), (:rafe, 5.0),
    (:zia, 6.0), (:mira, 7.0), (:teo, 8.0), (:emil, 9.0), (:noor, 10.0), (:kit, 11.0),
    (:hana, 12.0), (:cal, 13.0), (:edda, 14.0), (:finn, 15.0),
  ],
  [
    (:gus, 0.0), (:lena, 1.0), (:joss, 2.0), (:bea, 3.0), (:ash, 4.0), (:tess, 5.0), (:una, 7.5),
    (:otto, 9.0), (:ida, 10.0), (:suvi, 12.0), (:nils, 13.0), (:eve, 14.0),
  ],
  [(:fia, 0.0), (:pip, 1.0), (:remy, 13.0), (:lark, 14.0)],
]

pub const reading_order = seating.flat_map(row => row.map(seat => seat.0))

pub fn row_y(row: Int) -> F64 { first_row + F64(row) * row_height }

pub fn place(person: Person) -> Point {
  for row, seats in seating {
    if seats.first_where(seat => seat.0 == person) is some((_, column)) {
      return Point { x: first_column + column * column_width, y: row_y(row) }
    }
  }

  panic("everyone has a seat")
}

// The middle of the line between two parents, from which their children hang.
pub fn knot(home: Household) -> Point {
  (mother, father) = (place(home.mother), place(home.father))
  Point { x: (mother.x + father.x) / 2.0, y: mother.y }
}

// An SVG path that joins the parents to each other and to every child.
pub fn branches(home: Household) -> Text {
  (mother, father, top) = (place(home.mother), place(home.father), knot(home))
  to_children = home.children
    .map(place)
    .map(child => "M {top.x} {top.y} V {child.y - bar_rise} H {child.x} V {child.y}")
  "M {mother.x} {mother.y} H {father.x} {to_children.join(" ")}"
}

fn knot_above(child: Person) -> Point {
  knot(birth_home(child) else panic("a step between parent and child is within a household"))
}

fn follow(step: Step) -> Text {
  (from, to) = (place(step.from), place(step.to))
  match step.move {
    :spouse => "H {to.x}"
    :sibling => "V {from.y - bar_rise} H {to.x} V {to.y}"
    :parent => "V {from.y - bar_rise} H {knot_above(step.from).x} V {to.y} H {to.x}"
    :child => "H {knot_above(step.to).x} V {to.y - bar_rise} H {to.x} V {to.y}"
  }
}

// An SVG path along the branches, from the first of the pair to the second.
pub fn thread(pair: Pair) -> Text {
  start = place(pair.speaker)
  "M {start.x} {start.y} {route(pair).map(follow).join(" ")}"
}

// Where the guest with this number sits. The rug has three rows, and fills from the middle outward.
pub fn rug_seat(number: Int) -> Point {
  (row, rank) = (number % 3, number / 3)
  column = if rank % 2 == 0 { -rank / 2 } else { (rank + 1) / 2 }
  across = F64(column) * if row == 1 { 37.0 } else { 33.0 }

  // The outer rows curve in to follow the rug's edge.
  Point { x: width / 2.0 + across, y: 644.0 + F64(row - 1) * (39.0 - across * across / 7000.0) }
}

pub type Direction = left | right | up | down

// Who an arrow key leads to. At the edge of the tree, that's the same person.
pub fn neighbor(person: Person, direction: Direction) -> Person {
  from = place(person)
  ahead = reading_order.filter(other => {
    to = place(other)
    match direction {
      :left => to.y == from.y and to.x < from.x
      :right => to.y == from.y and to.x > from.x
      :up => to.y == from.y - row_height
      :down => to.y == from.y + row_height
    }
  })

  ahead.min_by(other => (place(other).x - from.x).abs().to_int_clamped(0, 2000)) else person
}
