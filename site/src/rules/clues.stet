// Pairs that are worth hearing: examples of a word, and contrasts that show where it stops.
import ./definition { Piece, Trait, all_pieces }
import ./family { Pair, all_pairs, baby }
import ./kinship { Kinship, distance, kinship }
import ./language { Word }

// The baby can't talk yet, so nobody can hear what she calls her relatives.
pub fn can_be_asked(pair: Pair) -> Bool { pair.speaker != baby }

// For each kinship that can be heard in the tree, the closest pair that has it, closest first.
const specimens = find_specimens()

fn find_specimens() -> Map<Kinship, Pair> {
  var found = Map<Kinship, Pair>()
  for pair in all_pairs().filter(can_be_asked).sorted_by(distance) {
    if not found.has(kinship(pair)) { found[kinship(pair)] = pair }
  }

  found
}

// Pairs that use the word, each for a different kinship.
pub fn examples(word: Word) -> List<Pair> {
  specimens.values().filter(pair => word.is_used_for(pair))
}

pub fn changed(kin: Kinship, piece: Piece) -> Kinship {
  match piece {
    :generation(generation) => Kinship { ..kin, generation }
    :link(link) => Kinship { ..kin, link }
    :side(side) => Kinship { ..kin, side }
    :sex(sex) => Kinship { ..kin, sex }
    :likeness(likeness) => Kinship { ..kin, likeness }
    :age(age) => Kinship { ..kin, age }
  }
}

// Two pairs that differ in only one trait, and yet `inside` has the word and `outside` has another.
pub data Contrast { inside: Pair, outside: Pair, differs_in: Trait }

fn all_contrasts(word: Word) -> List<Contrast> {
  examples(word).flat_map(inside => all_pieces.filter_map(piece => {
    outside = try specimens.get(changed(kinship(inside), piece))
    if word.is_used_for(outside) { return none }
    Contrast { inside, outside, differs_in: piece.kind() }
  }))
}

// The plainest contrast for each word that borders on this one, and each trait that parts the two.
pub fn contrasts(word: Word) -> List<Contrast> {
  var plainest = Map<(Word, Trait), Contrast>()
  for contrast in all_contrasts(word).sorted_by(it => distance(it.inside) + distance(it.outside)) {
    border = (word.language().term(contrast.outside), contrast.differs_in)
    if not plainest.has(border) { plainest[border] = contrast }
  }

  plainest.values()
}
