import ./rules/answers { answer, defined_by }
import ./rules/definition { all_pieces }

expect definition_in_english(answer(:amu))
  == "anyone who is one generation above me, and in my direct line or linked by two sisters"

expect definition_in_english(answer(:nini))
  == "anyone who is one generation below me, and related by blood"

expect definition_in_english(defined_by([[:age(:older)], [], [:side(:fathers)]]))
  == "anyone who is older than me; also anyone who is on my father’s side"

expect definition_in_english(defined_by([[:age(:older), :age(:younger)]])) == "anyone at all"

expect definition_in_english(answer(:hoke))
  == "anyone who is in any generation above me, and of the other sex; also anyone who is in any generation above me, and on neither side"

expect definition_in_english(answer(:mido))
  == "anyone who is in my generation or two or more generations from mine, and linked only by marriage; also anyone who is in my generation or two or more generations from mine, and linked by a sister and brother, and not on my father’s side"

expect sentence_parts(defined_by([[], [:sex(:male)], []])) == ["", "anyone who is male.", ""]

test "a sentence's parts say just what the definition does" (definition: Definition) {
  parts = sentence_parts(definition)
  expect parts.map(part => part.is_empty()) == definition.meanings.map(it => it.pieces.is_empty())
  if definition.is_blank() { return }
  expect parts.filter(part => not part.is_empty()).join(" ")
    == "{definition_in_english(definition)}."
}

// The pieces and shorthands that the definitions above leave out.
fn said(pieces: List<Piece>) -> Text {
  definition_in_english(defined_by([pieces])).replace("anyone who is ", "")
}

test said {
  [:generation(:far_above)]                      => "two or more generations above me"
  [:generation(:far_below)]                      => "two or more generations below me"
  [:generation(:below), :generation(:far_below)] => "in any generation below me"
  [:generation(:above), :generation(:below)]     => "one generation from mine"
  [:link(:siblings)]                             => "my sibling"
  [:link(:brothers)]                             => "linked by two brothers"
  [:link(:sisters), :link(:brothers)]            => "linked by two sisters or two brothers"
  [:side(:mothers)]                              => "on my mother’s side"
  [:side(:fathers), :side(:neither)]             => "not on my mother’s side"
  [:sex(:female)]                                => "female"
  [:sex(:male)]                                  => "male"
  [:likeness(:alike)]                            => "of my own sex"
  [:age(:younger)]                               => "younger than me"
}

test "different choices within a trait never read alike" {
  for kind in Trait.all {
    var choices: List<List<Piece>> = [[]]
    for piece in kind.pieces() { choices = choices + choices.map(others => others + [piece]) }
    clauses = choices.filter_map(pieces => clause(Meaning { pieces }, kind))

    // Choosing none and choosing all are the two that have no clause.
    expect Set.of(clauses).size == choices.size - 2
  }
}

test "no two pieces have the same phrase" {
  expect Set.of(all_pieces.map(piece => "{piece_phrase(piece)}")).size == 20
}
