import ./rules/answers { answer, defined_by }

expect definition_in_english(answer(:amu))
  == "anyone who is one generation above me, and in my direct line or linked by two sisters"

expect definition_in_english(answer(:nini))
  == "anyone who is one generation below me, and related by blood"

expect definition_in_english(defined_by([[:age(:older)], [], [:side(:fathers)]]))
  == "anyone who is older than me; also anyone who is on my father’s side"

expect definition_in_english(defined_by([[:age(:older), :age(:younger)]])) == "anyone at all"

test "no two pieces read alike" {
  pieces = Trait.all.flat_map(kind => kind.pieces())
  expect Set.of(pieces.map(piece => "{piece_label(piece)}")).size == 20
  expect Set.of(pieces.map(piece => "{piece_phrase(piece)}")).size == 20
}

test "each word of a language has a color of its own, out of the style sheet's seven" {
  for word in Word.all {
    expect "0123456".contains(hue(word))
    expect word.language.words().count(other => hue(other) == hue(word)) == 1
  }
}
