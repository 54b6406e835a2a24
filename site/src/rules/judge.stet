// Deciding whether a definition is right.
import ./definition { Definition }
import ./family { Pair, Person, all_pairs, baby, pair_of }
import ./kinship { distance, kinship }
import ./language { Word }

// The definition picks this pair though it has another word, or leaves it out though it has this
// one.
pub fn is_mistaken(definition: Definition, word: Word, pair: Pair) -> Bool {
  definition.picks(kinship(pair)) != word.is_used_for(pair)
}

// Returns one pair that the definition gets wrong, or none if it picks exactly the right pairs.
pub fn find_mistake(definition: Definition, word: Word) -> Pair? {
  claim (result is none) == every pair: Pair {
    definition.picks(kinship(pair)) == (word.language().term(pair) == word)
  }

  claim if result is some(pair) {
    definition.picks(kinship(pair)) != (word.language().term(pair) == word)
  }

  // The closest relatives are the easiest to think about, so no mistaken pair is closer.
  claim if result is some(shown) {
    every pair: Pair {
      if is_mistaken(definition, word, pair) { distance(shown) <= distance(pair) }
    }
  }

  // The verdict prints the pair's word, and one of the baby's would give a verse away.
  claim if result is some(pair) { pair.speaker != baby }

  // The baby comes last, and whenever she's among the mistakes, so is her stand-in.
  prove every pair: Pair { has_stand_in(pair) } by { baby_has_stand_ins(pair) }
  mistakes = all_pairs().filter(pair => is_mistaken(definition, word, pair))
  mistakes.min_by(pair => (pair.speaker == baby, distance(pair)))
}

// The rest of this file is for that proof. A stand-in for one of the baby's pairs has the same
// kinship, is at least as close, and has a speaker who can talk.
fn can_stand_in(other: Pair, pair: Pair) -> Bool {
  other.speaker != baby and kinship(other) == kinship(pair) and distance(other) <= distance(pair)
}

// The build finds one for each of her relatives, so that the prover only has to check them.
const stand_ins: List<Pair?> = Person.all.map(person => {
  pair = try pair_of(baby, person)
  all_pairs().first_where(other => can_stand_in(other, pair))
})

spec fn has_stand_in(pair: Pair) -> Bool {
  pair.speaker != baby or (stand_ins[Int(pair.other)] is some(other) and can_stand_in(other, pair))
}

proof fn baby_has_stand_ins(pair: Pair) { claim has_stand_in(pair) }
