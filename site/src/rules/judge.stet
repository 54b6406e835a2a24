// Deciding whether a definition is right.
import ./definition { Definition }
import ./family { Pair, all_pairs, baby }
import ./kinship { distance, kinship }
import ./language { Word }

// The definition picks this pair though it has another word, or leaves it out though it has this
// one.
pub fn is_mistaken(definition: Definition, word: Word, pair: Pair) -> Bool {
  definition.picks(kinship(pair)) != word.is_used_for(pair)
}

// Returns one pair that the definition gets wrong, or none if it picks exactly the right pairs.
pub fn find_mistake(definition: Definition, word: Word) -> Pair? {
  claim (result is none) == every pair: Pair {
    definition.picks(kinship(pair)) == (word.language.term(pair) == word)
  }

  claim if result is some(pair) {
    definition.picks(kinship(pair)) != (word.language.term(pair) == word)
  }

  // The closest relatives are the easiest to think about. The baby can't talk, so she comes last.
  mistakes = all_pairs().filter(pair => is_mistaken(definition, word, pair))
  mistakes.min_by(pair => (pair.speaker == baby, distance(pair)))
}
