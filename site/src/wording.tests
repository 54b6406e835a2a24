import ./rules/answers { inherited_words }
import ./rules/definition { all_pieces }

test "no two pieces have the same label" {
  expect Set.of(all_pieces.map(piece => "{piece_label(piece)}")).size == 20
}

test "each word of a language has a color of its own, out of the style sheet's seven" {
  for word in inherited_words {
    expect "0123456".contains(hue(word))
    expect word.language().words().count(other => hue(other) == hue(word)) == 1
  }
}
