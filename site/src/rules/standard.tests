// The standard that a language has to meet. It goes only by which kinships share a word, and knows
// nothing of how the language was made.
import ./clues { changed }
import ./definition { Piece, Meaning, Trait, all_pieces }
import ./family { Pair, all_pairs, baby }
import ./kinship { Kinship, kinship }

// Whether two people in some family, which needn't be this one, could be related like this.
pub fn is_possible(kin: Kinship) -> Bool {
  is_below = kin.generation is :below | :far_below
  speaker_is_female = (kin.sex == :female) == (kin.likeness == :alike)
  match kin.link {
    :marriage => true
    :siblings => kin.generation == :level and kin.side == :neither
    :line => match kin.generation {
      :level => false
      :above => kin.age == :older
        and kin.side == if kin.sex == :female { :mothers } else { :fathers }
      :far_above => kin.age == :older and kin.side != :neither
      else => kin.age == :younger and kin.side == :neither
    }

    // With no parent on the route, the speaker is one of the two siblings.
    :sisters => kin.side != :neither or (is_below and speaker_is_female)
    :brothers => kin.side != :neither or (is_below and not speaker_is_female)
    :crossed => kin.side != :neither or is_below
  }
}

pub const possible = possible_kinships()

fn possible_kinships() -> List<Kinship> {
  var all: List<Kinship> = [kinship(Pair { speaker: :una, other: :mira })]
  for kind in Trait.all {
    all = all.flat_map(kin => kind.pieces().map(piece => changed(kin, piece)))
  }

  if Set.of(all).size != 5 * 6 * 3 * 2 * 2 * 2 { panic("a kinship was left out") }
  all.filter(is_possible)
}

// Each kinship that can be asked about in the tree, and how many pairs have it.
const askable: Map<Kinship, Int> = count_askable()

fn count_askable() -> Map<Kinship, Int> {
  var counts = Map<Kinship, Int>()
  for pair in all_pairs() {
    if pair.speaker != baby { counts.get_or_insert(kinship(pair), 0) += 1 }
  }

  counts
}

const babys_kin: List<Kinship> = all_pairs().filter(pair => pair.speaker == baby).map(kinship)

// The place of each kinship's word.
pub type Division = Map<Kinship, Size>

pub fn heard_by(place_of: fn(Kinship) -> Size) -> Division {
  Map.of(askable.keys(), kin => (kin, place_of(kin)))
}

// Each way that changing one trait turns one word into another, among these kinships.
fn borders(division: Division) -> Set<(Size, Size, Trait)> {
  var found = Set<(Size, Size, Trait)>()
  for kin, place in division {
    for piece in all_pieces {
      other = division.get(changed(kin, piece)) else continue
      if other != place { found.add((place, other, piece.kind())) }
    }
  }

  found
}

// A meaning, as a bit for each piece that it allows.
type Bits = u32

fn bits_of(kin: Kinship, traits: [Trait]) -> Bits {
  var bits: Bits = 0
  for at, piece in all_pieces {
    if traits.has(piece.kind()) and piece.kind().piece_of(kin) == piece { bits |= 1 << at }
  }

  bits
}

// Tries every way of widening the meanings to pick all that's `inside`, and nothing `outside`.
fn cover(meanings: [Bits], inside: [Bits], outside: [Bits]) -> List<Bits>? {
  left_out =
    inside.first_where(kin => meanings.all(meaning => (kin & meaning) != kin)) else return meanings
  for at, meaning in meanings {
    wider = meaning | left_out
    if outside.any(kin => (kin & wider) == kin) { continue }
    if cover(meanings[..at] + [wider] + meanings[at + 1..], inside, outside) is some(found) {
      return found
    }
  }

  none
}

// Works out a definition from what can be heard, with only these traits and as few meanings as it
// can. Returns none if that would take more than two.
pub fn solve(heard: Division, place: Size, traits: [Trait]) -> List<List<Piece>>? {
  var inside = List<Bits>(), outside = List<Bits>()
  for kin, other in heard {
    (if other == place { inside } else { outside }).push(bits_of(kin, traits))
  }

  meanings = try (cover([0], inside, outside) else cover([0, 0], inside, outside))
  meanings.map(
    bits => List
      .filled_by(all_pieces.size, at => at)
      .filter(at => (bits & (1 << at)) != 0)
      .map(at => all_pieces[at])
  )
}

pub type Flaw =
  | too_few_or_many_guests
  | rare_word
  | too_few_traits
  | too_many_traits_in_a_word
  | distinction_not_shown
  | saying_is_not_enough
  | too_few_or_many_need_two_meanings

pub fn find_flaw(word_count: Size, place_of: fn(Kinship) -> Size) -> Flaw? {
  invited = babys_kin.map(kin => place_of(kin))
  for place in 0..word_count {
    if not 1 <= invited.count(it => it == place) <= 18 { return :too_few_or_many_guests }
  }

  heard = heard_by(place_of)
  for place in 0..word_count {
    kinships = askable.keys().filter(kin => heard[kin] == place)
    if kinships.size < 2 or kinships.sum(kin => askable[kin]) < 30 { return :rare_word }
  }

  shown = borders(heard)
  if Trait.all.count(kind => shown.any(border => border.2 == kind)) < 3 { return :too_few_traits }
  if borders(Map.of(possible, kin => (kin, place_of(kin)))) != shown {
    return :distinction_not_shown
  }

  var needing_two = 0
  for place in 0..word_count {
    traits = Trait.all.filter(kind => shown.any(border => border.0 == place and border.2 == kind))
    if traits.size > 4 { return :too_many_traits_in_a_word }
    meanings = solve(heard, place, traits) else return :saying_is_not_enough
    if solve(heard, place, Trait.all)?.size != meanings.size { return :saying_is_not_enough }
    if meanings.size == 2 { needing_two += 1 }
  }

  if 1 <= needing_two <= 2 { none } else { :too_few_or_many_need_two_meanings }
}

// The traits that by themselves turn some word into another, in pairs that can be asked.
pub fn traits_that_matter(place_of: fn(Kinship) -> Size) -> Set<Trait> {
  Set.of(borders(heard_by(place_of)).map(border => border.2))
}

// Two languages have the same shape just if they divide the pairs alike, whatever their words are.
pub fn shape(place_of: fn(Kinship) -> Size) -> List<Size> {
  places = heard_by(place_of).values()
  places.map(place => places.find(place) else panic("it came from the list"))
}
