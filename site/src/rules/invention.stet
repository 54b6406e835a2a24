// How an invented language divides up relatives. Its number rolls a tree of yes-or-no questions,
// and each leaf of that tree belongs to a word.
//
// Players share numbers, and their saves are judged by these rules, so no change here may alter
// what a number gives. invention.tests holds every number to its fingerprint.
import ./attempts { attempts }
import ./dice { Dice }
import ./kinship { Kinship }

pub const last_number = 999

pub type Number = Int where 1 <= it <= last_number

pub fn word_count(number: Number) -> Size { 7 - number % 2 }

// Each parts one trait's pieces in a way that's easy to put into words.
type Question =
  | is_above
  | is_below
  | is_level
  | is_far_above
  | is_one_above
  | is_one_away
  | is_far_away
  | is_by_marriage
  | is_of_my_hearth
  | is_crossed
  | is_parallel
  | is_crossed_or_by_marriage
  | is_through_no_brother
  | is_on_mothers_side
  | is_on_fathers_side
  | is_female
  | is_alike
  | is_older

fn Question.is_true_of(self, kin: Kinship) -> Bool {
  match self {
    :is_above => kin.generation is :far_above | :above
    :is_below => kin.generation is :below | :far_below
    :is_level => kin.generation == :level
    :is_far_above => kin.generation == :far_above
    :is_one_above => kin.generation == :above
    :is_one_away => kin.generation is :above | :below
    :is_far_away => kin.generation is :far_above | :far_below
    :is_by_marriage => kin.link == :marriage
    :is_of_my_hearth => kin.link is :line | :siblings
    :is_crossed => kin.link == :crossed
    :is_parallel => kin.link is :sisters | :brothers
    :is_crossed_or_by_marriage => kin.link is :crossed | :marriage
    :is_through_no_brother => kin.link is :line | :siblings | :sisters
    :is_on_mothers_side => kin.side == :mothers
    :is_on_fathers_side => kin.side == :fathers
    :is_female => kin.sex == :female
    :is_alike => kin.likeness == :alike
    :is_older => kin.age == :older
  }
}

// Which of the number's words this kinship has.
pub fn place_for(number: Number, kin: Kinship) -> Size {
  claim result < word_count(number)

  place_in_attempt(number, attempts[number - 1], kin)
}

fn place_in_attempt(number: Number, attempt: u32, kin: Kinship) -> Size {
  claim result < word_count(number)

  var dice = Dice(u16(number), :rules).branch(attempt)
  words = word_count(number)
  leaves = words + 1 + dice.below(2)
  var place = leaf_of(dice, leaves, kin)

  // Each spare leaf joins another, and that's how a word comes to have two meanings.
  for kept in reverse words..leaves {
    (spare, joined) = (dice.below(kept + 1), dice.below(kept))
    if place == spare { place = joined } else if place > spare { place -= 1 }
  }

  place
}

// Only the branch that `kin` follows is rolled, so the tree itself is never built.
fn leaf_of(start: Dice, leaves: Size, kin: Kinship) -> Size {
  require leaves >= 1
  claim result < leaves

  var dice = start.branch(0), first = 0, end = leaves
  while end - first > 1 {
    question = Question.all[dice.below(Question.all.size)]
    middle = first + 1 + dice.below(end - first - 1)
    is_yes = question.is_true_of(kin)
    if is_yes { end = middle } else { first = middle }
    dice = dice.branch(if is_yes { 1 } else { 2 })
  }

  first
}
