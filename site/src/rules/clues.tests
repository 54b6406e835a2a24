// These tests hold the tree to its rule, that every distinction a language makes is illustrated in
// it. The tree and the languages are fixed, so they look at every case and not at a sample.
import ./answers { inherited_words }
import ./family { Pair, all_pairs, baby }
import ./standard { is_possible, possible }

// Each way that changing one trait turns this word into another, going by the rules alone.
fn distinctions(word: Word) -> Set<(Word, Trait)> {
  var found = Set<(Word, Trait)>()
  for kin in possible.filter(it => word.language().word_for(it) == word) {
    for piece in all_pieces {
      neighbor = changed(kin, piece)
      other = word.language().word_for(neighbor)
      if is_possible(neighbor) and other != word { found.add((other, piece.kind())) }
    }
  }

  found
}

test "nothing that's in the tree is thought impossible" {
  for pair in all_pairs() { expect is_possible(kinship(pair)) }
}

test "every distinction that a language makes is shown by two pairs in the tree" {
  var missing = List<(Word, Word, Trait)>()
  for word in inherited_words {
    shown = contrasts(word).map(it => (word.language().term(it.outside), it.differs_in))
    expect not shown.is_empty()
    for border in distinctions(word) {
      if not shown.has(border) { missing.push((word, border.0, border.1)) }
    }
  }

  expect missing == []
}

test "a contrast's pairs can be heard, have different words, and differ in only its trait" {
  for word in inherited_words {
    for contrast in contrasts(word) {
      Contrast { inside, outside, differs_in } = contrast
      expect inside.speaker != baby and outside.speaker != baby
      expect word.is_used_for(inside) and not word.is_used_for(outside)
      expect Trait.all.filter(
        kind => kind.piece_of(kinship(inside)) != kind.piece_of(kinship(outside))
      ) == [differs_in]
    }
  }
}

test "every kinship that the baby has can be heard from someone who talks" {
  expect all_pairs().filter(pair => not specimens.has(kinship(pair))) == []
}

test "every word has examples, which begin with the closest relatives" {
  for word in inherited_words {
    found = examples(word)
    expect found.size >= 2
    expect found.all(pair => word.is_used_for(pair) and pair.speaker != baby)
  }

  expect examples(:amu).first() == Pair { speaker: :runa, other: :oda }
}
