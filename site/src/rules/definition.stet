// The player's definitions, and the simple pieces that they're made of.
import json { Json }
import ./family { Sex }
import ./kinship { Age, Generation, Kinship, Likeness, Link, Side }

pub type Trait = generation | link | side | sex | age | likeness

// One answer to one trait, such as "older".
pub type Piece =
  | generation(Generation)
  | link(Link)
  | side(Side)
  | sex(Sex)
  | likeness(Likeness)
  | age(Age)

pub table Piece.kind(self) -> Trait {
  :generation(_) => :generation
  :link(_)       => :link
  :side(_)       => :side
  :sex(_)        => :sex
  :likeness(_)   => :likeness
  :age(_)        => :age
}

// What a piece means. This is only for the claims, and shares no code with what they check.
spec fn is_true_of(piece: Piece, kin: Kinship) -> Bool {
  match piece {
    :generation(generation) => kin.generation == generation
    :link(link) => kin.link == link
    :side(side) => kin.side == side
    :sex(sex) => kin.sex == sex
    :likeness(likeness) => kin.likeness == likeness
    :age(age) => kin.age == age
  }
}

pub fn Trait.pieces(self) -> List<Piece> {
  // The editor offers every piece, in its own trait's row.
  claim every piece: Piece { result.has(piece) == (piece.kind() == self) }

  match self {
    :generation => Generation.all.map(it => Piece.generation(it))
    :link => Link.all.map(it => Piece.link(it))
    :side => Side.all.map(it => Piece.side(it))
    :sex => Sex.all.map(it => Piece.sex(it))
    :likeness => Likeness.all.map(it => Piece.likeness(it))
    :age => Age.all.map(it => Piece.age(it))
  }
}

pub const all_pieces: List<Piece> = Trait.all.flat_map(kind => kind.pieces())

// The one piece of this trait that's true of `kin`.
pub fn Trait.piece_of(self, kin: Kinship) -> Piece {
  claim result.kind() == self
  claim is_true_of(result, kin)

  match self {
    :generation => :generation(kin.generation)
    :link => :link(kin.link)
    :side => :side(kin.side)
    :sex => :sex(kin.sex)
    :likeness => :likeness(kin.likeness)
    :age => :age(kin.age)
  }
}

// One meaning of a word. Pieces of the same trait are alternatives, pieces of different traits must
// all hold, and a trait that has no piece doesn't matter.
pub data Sense { pieces: List<Piece> = [] }

pub fn Sense.allows(self, kind: Trait, kin: Kinship) -> Bool {
  @pieces.has(kind.piece_of(kin)) or not @pieces.any(piece => piece.kind() == kind)
}

// A blank sense picks nobody, so that adding one leaves a definition as it was.
pub fn Sense.picks(self, kin: Kinship) -> Bool {
  // Each piece is true of `kin`, or else another in its row is.
  claim result
    == (not @pieces.is_empty() and every piece in @pieces {
      any other in @pieces { other.kind() == piece.kind() and is_true_of(other, kin) }
    })

  not @pieces.is_empty() and Trait.all.all(kind => @allows(kind, kin))
}

pub const max_senses = 3

// As in a dictionary, a word may have several senses, and it fits whoever any of them picks.
pub data Definition { senses: List<Sense> = [Sense {}] } where 1 <= senses.size <= max_senses
Definition is Json

pub fn Definition.picks(self, kin: Kinship) -> Bool {
  claim result == any sense in @senses { sense.picks(kin) }

  @senses.any(sense => sense.picks(kin))
}

pub fn Definition.is_blank(self) -> Bool { @senses.all(sense => sense.pieces.is_empty()) }

// Another tab may have changed the senses, so each of these ignores a change that no longer fits.

pub fn Definition.toggle(edit self, index: Size, piece: Piece) {
  spec before = old @senses
  claim @senses.size == before.size
  claim every at in 0..@senses.size {
    every other: Piece {
      (@senses[at].pieces.has(other) != before[at].pieces.has(other))
        == (at == index and other == piece)
    }
  }

  if index >= @senses.size { return }
  if @senses[index].pieces.has(piece) {
    @senses[index].pieces.retain(other => other != piece)
  } else {
    @senses[index].pieces.push(piece)
  }
}

pub fn Definition.add_sense(edit self) {
  claim @senses == if old @senses.size == 3 { old @senses } else { old @senses + [Sense {}] }

  if @senses.size < max_senses { @senses.push(Sense {}) }
}

// The only sense is emptied, since a definition always has one.
pub fn Definition.remove_sense(edit self, index: Size) {
  spec before = old @senses
  claim if index >= before.size {
    @senses == before
  } else if before.size == 1 {
    @senses == [Sense {}]
  } else {
    @senses == before[..index] + before[index + 1..]
  }

  if index >= @senses.size { return }
  if @senses.size == 1 { @senses[0] = Sense {} } else { @senses.remove(index) }
}
