// The player's definitions, and the simple pieces that they're made of.
import json { Json }
import ./family { Sex }
import ./kinship { Age, Generation, Kinship, Likeness, Link, Side }

pub type Trait = generation | link | side | sex | age | likeness

// One answer to one trait, such as "older".
pub type Piece =
  | generation(Generation)
  | link(Link)
  | side(Side)
  | sex(Sex)
  | likeness(Likeness)
  | age(Age)

pub table Piece.kind(self) -> Trait {
  :generation(_) => :generation
  :link(_)       => :link
  :side(_)       => :side
  :sex(_)        => :sex
  :likeness(_)   => :likeness
  :age(_)        => :age
}

// What a piece means. This is only for the claims, and shares no code with what they check.
spec fn is_true_of(piece: Piece, kin: Kinship) -> Bool {
  match piece {
    :generation(generation) => kin.generation == generation
    :link(link) => kin.link == link
    :side(side) => kin.side == side
    :sex(sex) => kin.sex == sex
    :likeness(likeness) => kin.likeness == likeness
    :age(age) => kin.age == age
  }
}

pub fn Trait.pieces(self) -> List<Piece> {
  // The editor offers every piece, in its own trait's row.
  claim every piece: Piece { result.has(piece) == (piece.kind() == self) }

  match self {
    :generation => Generation.all.map(it => Piece.generation(it))
    :link => Link.all.map(it => Piece.link(it))
    :side => Side.all.map(it => Piece.side(it))
    :sex => Sex.all.map(it => Piece.sex(it))
    :likeness => Likeness.all.map(it => Piece.likeness(it))
    :age => Age.all.map(it => Piece.age(it))
  }
}

pub const all_pieces: List<Piece> = Trait.all.flat_map(kind => kind.pieces())

// The one piece of this trait that's true of `kin`.
pub fn Trait.piece_of(self, kin: Kinship) -> Piece {
  claim result.kind() == self
  claim is_true_of(result, kin)

  match self {
    :generation => :generation(kin.generation)
    :link => :link(kin.link)
    :side => :side(kin.side)
    :sex => :sex(kin.sex)
    :likeness => :likeness(kin.likeness)
    :age => :age(kin.age)
  }
}

// One meaning of a word. Pieces of the same trait are alternatives, pieces of different traits must
// all hold, and a trait that has no piece doesn't matter.
pub data Meaning { pieces: List<Piece> = [] }

pub fn Meaning.allows(self, kind: Trait, kin: Kinship) -> Bool {
  @pieces.has(kind.piece_of(kin)) or not @pieces.any(piece => piece.kind() == kind)
}

// A blank meaning picks nobody, so that adding one leaves a definition as it was.
pub fn Meaning.picks(self, kin: Kinship) -> Bool {
  // Each piece is true of `kin`, or else another in its row is.
  claim result
    == (not @pieces.is_empty() and every piece in @pieces {
      any other in @pieces { other.kind() == piece.kind() and is_true_of(other, kin) }
    })

  not @pieces.is_empty() and Trait.all.all(kind => @allows(kind, kin))
}

pub const max_meanings = 3

// As in a dictionary, a word may have several meanings, and it fits whoever any of them picks.
pub data Definition { meanings: List<Meaning> = [Meaning {}] }
  where 1 <= meanings.size <= max_meanings

// Saves have always had this name for them.
Definition is Json { meanings as "senses" }

pub fn Definition.picks(self, kin: Kinship) -> Bool {
  claim result == any meaning in @meanings { meaning.picks(kin) }

  @meanings.any(meaning => meaning.picks(kin))
}

pub fn Definition.is_blank(self) -> Bool { @meanings.all(meaning => meaning.pieces.is_empty()) }

// Another tab may have changed the meanings, so each of these ignores a change that no longer fits.

pub fn Definition.toggle(edit self, index: Size, piece: Piece) {
  spec before = old @meanings
  claim @meanings.size == before.size
  claim every at in 0..@meanings.size {
    every other: Piece {
      (@meanings[at].pieces.has(other) != before[at].pieces.has(other))
        == (at == index and other == piece)
    }
  }

  if index >= @meanings.size { return }
  if @meanings[index].pieces.has(piece) {
    @meanings[index].pieces.retain(other => other != piece)
  } else {
    @meanings[index].pieces.push(piece)
  }
}

pub fn Definition.add_meaning(edit self) {
  claim @meanings
    == if old @meanings.size == 3 { old @meanings } else { old @meanings + [Meaning {}] }

  if @meanings.size < max_meanings { @meanings.push(Meaning {}) }
}

// The only meaning is emptied, since a definition always has one.
pub fn Definition.remove_meaning(edit self, index: Size) {
  spec before = old @meanings
  claim if index >= before.size {
    @meanings == before
  } else if before.size == 1 {
    @meanings == [Meaning {}]
  } else {
    @meanings == before[..index] + before[index + 1..]
  }

  if index >= @meanings.size { return }
  if @meanings.size == 1 { @meanings[0] = Meaning {} } else { @meanings.remove(index) }
}
