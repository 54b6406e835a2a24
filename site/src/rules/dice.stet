// Dice that fall the same way on every device, for inventing a language from its number. They're
// written out here, since Stet's own might change from one of its releases to the next.

pub type Dice { state: u32 }

pub type Purpose = rules | spellings | gifts

pub fn Dice.new(number: u16, purpose: Purpose) -> Dice {
  Dice { state: scrambled(number) }.branch(u32(Int(purpose)))
}

// This is the last step of MurmurHash3, in which each bit affects all the others.
fn scrambled(bits: u32) -> u32 {
  once = (bits ^ (bits >> 16)) *% 0x85ebca6b
  twice = (once ^ (once >> 13)) *% 0xc2b2ae35
  twice ^ (twice >> 16)
}

// New dice, whose rolls are unlike those of any other `way`.
pub fn Dice.branch(self, way: u32) -> Dice { Dice { state: scrambled(@state ^ way) } }

pub fn Dice.below(edit self, sides: Int) -> Size {
  require sides >= 1
  claim result < sides

  @state = @state +% 0x9e3779b9
  Int(scrambled(@state)) % sides
}

// Deals from a pack of the numbers below `pack`, and returns the one that comes out at `place`.
pub fn Dice.deal(edit self, pack: Size, place: Size) -> Size {
  require place < pack

  var left = List.filled_by(pack, card => card)
  for _ in 0..place { left.remove(@below(left.size)) }
  left[@below(left.size)]
}
