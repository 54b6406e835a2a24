// The six things that a language might notice about two relatives. Languages and the player's
// definitions see nothing else, so both are always talking about the same things.
import ./family { Pair, Person, Sex, pair_of }
import ./route { Step, routes_from }

// Where the other person stands. `far_above` and `far_below` are two or more generations away.
pub type Generation = far_above | above | level | below | far_below

// What joins the two. Blood relatives who are neither in one `line` of descent nor `siblings`
// belong to two branches, which began with two `sisters`, two `brothers`, or one of each.
pub type Link = line | siblings | sisters | brothers | crossed | marriage

// Which of the speaker's parents the route starts with, if it starts with either.
pub type Side = mothers | fathers | neither

// The other person's sex, compared with the speaker's.
pub type Likeness = alike | unlike

// The other person's age, compared with the speaker's.
pub type Age = older | younger

pub data Kinship {
  generation: Generation,
  link: Link,
  side: Side,
  sex: Sex,
  likeness: Likeness,
  age: Age,
}

fn generation_of(steps: [Step]) -> Generation {
  match steps.sum(step => step.move.rise) {
    0 => :level
    1 => :above
    -1 => :below
    rise if rise > 0 => :far_above
    else => :far_below
  }
}

fn link_of(steps: [Step]) -> Link {
  if steps.any(step => step.move == :spouse) { return :marriage }
  fork = steps.first_where(step => step.move == :sibling) else return :line
  if steps.size == 1 { return :siblings }
  match (fork.from.sex, fork.to.sex) {
    (:female, :female) => :sisters
    (:male, :male) => :brothers
    else => :crossed
  }
}

fn side_of(first: Step) -> Side {
  if first.move != :parent { return :neither }
  if first.to.sex == :female { :mothers } else { :fathers }
}

fn work_out(pair: Pair, steps: [Step]) -> Kinship {
  Kinship {
    generation: generation_of(steps),
    link: link_of(steps),
    side: side_of(steps[0]),
    sex: pair.other.sex,
    likeness: if pair.other.sex == pair.speaker.sex { :alike } else { :unlike },
    age: if pair.other.age > pair.speaker.age { :older } else { :younger },
  }
}

data Tie { kinship: Kinship, distance: Int }

fn ties_from(speaker: Person) -> List<Tie?> {
  routes = routes_from(speaker)
  Person.all.map(other => pair_of(speaker, other)
    .map(pair => Tie { kinship: work_out(pair, routes[other]), distance: routes[other].size }))
}

// Checking one definition looks at every pair, so they're all worked out once, ahead of time.
const ties = Person.all.map(ties_from)

fn tie(pair: Pair) -> Tie {
  ties[Int(pair.speaker)][Int(pair.other)] else panic("a pair is two different people")
}

pub fn kinship(pair: Pair) -> Kinship {
  // Every pair has a kinship. kinship.tests checks the three traits that depend on the route.
  claim never panics
  claim result.sex == pair.other.sex
  claim (result.likeness == :alike) == (pair.speaker.sex == pair.other.sex)
  claim (result.age == :older) == (pair.other.age > pair.speaker.age)

  tie(pair).kinship
}

// How many steps the route between the two has.
pub fn distance(pair: Pair) -> Int { tie(pair).distance }
