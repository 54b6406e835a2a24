import ./answers { defined_by }
import ./family { Pair, Person }
import ./kinship { kinship }

// Which of Una's mother, father, grandmother and cousin Bea the definition picks.
fn picked(meanings: [List<Piece>]) -> List<Person> {
  [Person.mira, :teo, :gret, :bea].filter(other => defined_by(meanings)
    .picks(kinship(Pair { speaker: :una, other })))
}

test "pieces of different traits must all hold" {
  expect picked([[:sex(:female)]]) == [:mira, :gret, :bea]
  expect picked([[:sex(:female), :generation(:above)]]) == [:mira]
}

test "pieces of one trait are alternatives" {
  expect picked([[:generation(:above), :generation(:level)]]) == [:mira, :teo, :bea]
}

test "meanings add to each other, and a blank one adds nobody" {
  expect picked([[:sex(:male)], [:link(:sisters)]]) == [:teo, :bea]
  expect picked([[:sex(:male)], []]) == [:teo]
  expect picked([[]]) == []
}

test "a definition always has from one to three meanings" {
  var draft = Definition {}
  for _ in 0..5 { draft.add_meaning() }
  expect draft.meanings.size == 3
  draft.toggle(1, :age(:older))
  draft.toggle(7, :age(:younger))
  draft.remove_meaning(0)
  draft.remove_meaning(2)
  expect draft == defined_by([[:age(:older)], []])
  draft.remove_meaning(1)
  draft.remove_meaning(0)
  expect draft == Definition {}
}

test "toggling a piece twice takes it out again" {
  var draft = Definition {}
  for piece in [Piece.age(:older), :sex(:male), :age(:older)] { draft.toggle(0, piece) }
  expect draft == defined_by([[:sex(:male)]])
}
