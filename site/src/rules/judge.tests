import ./answers { answer, defined_by, inherited_words, meanings_of }
import ./definition { Trait }

test "every word can be defined with the pieces, and no other word's definition will do" {
  for word in inherited_words {
    for other in word.language().words() {
      expect (find_mistake(answer(other), word) is none) == (other == word)
    }
  }
}

test "any wording that picks the right pairs is accepted" {
  spelled_out = defined_by([
    [:generation(:far_above), :sex(:female)],
    [],
    [:generation(:far_above), :sex(:male), :age(:older), :age(:younger)],
  ])
  expect find_mistake(spelled_out, :umbo) is none
}

test "a definition that's too narrow is shown the closest pair that it leaves out" {
  parents_only = defined_by([[:generation(:above), :link(:line)]])
  expect find_mistake(parents_only, :amu) == Pair { speaker: :lev, other: :gret }
}

test "a definition that's too wide is shown a pair that it shouldn't pick" {
  any_cousin = defined_by([[:generation(:level)]])
  expect find_mistake(any_cousin, :keki) == Pair { speaker: :bram, other: :oda }
}

test "a blank definition is never accepted" {
  for word in inherited_words { expect find_mistake(Definition {}, word) is not none }
}

test "a draft that's wrong about just one of the baby's kinships is shown someone else's pair" {
  for pair in all_pairs().filter(it => it.speaker == baby) {
    word = if Word.umbo.is_used_for(pair) { Word.lulo } else { :umbo }
    only_that_kinship = Trait.all.map(kind => kind.piece_of(kinship(pair)))
    shown = try find_mistake(defined_by(meanings_of(word) + [only_that_kinship]), word)
    expect shown.speaker != baby
    expect kinship(shown) == kinship(pair) and distance(shown) <= distance(pair)
  }
}
