// Putting a definition into English.
import ./rules/definition { Definition, Piece, Meaning, Trait }

// What a piece says of a relative, in the speaker's voice. It follows "Anyone who is".
table piece_phrase(piece: Piece) -> Str {
  :generation(:far_above) => "two or more generations above me"
  :generation(:above)     => "one generation above me"
  :generation(:level)     => "in my generation"
  :generation(:below)     => "one generation below me"
  :generation(:far_below) => "two or more generations below me"
  :link(:line)            => "in my direct line"
  :link(:siblings)        => "my sibling"
  :link(:sisters)         => "linked by two sisters"
  :link(:brothers)        => "linked by two brothers"
  :link(:crossed)         => "linked by a sister and brother"
  :link(:marriage)        => "linked only by marriage"
  :side(:mothers)         => "on my mother’s side"
  :side(:fathers)         => "on my father’s side"
  :side(:neither)         => "on neither side"
  :sex(:female)           => "female"
  :sex(:male)             => "male"
  :likeness(:alike)       => "of my own sex"
  :likeness(:unlike)      => "of the other sex"
  :age(:older)            => "older than me"
  :age(:younger)          => "younger than me"
}

// Groups of pieces that can be said more briefly together. Where two overlap, the first is used.
const shorthands: List<(List<Piece>, Str)> = [
  ([:generation(:far_above), :generation(:above)], "in any generation above me"),
  ([:generation(:below), :generation(:far_below)], "in any generation below me"),
  ([:generation(:above), :generation(:below)], "one generation from mine"),
  ([:generation(:far_above), :generation(:far_below)], "two or more generations from mine"),
  (
    [:link(:line), :link(:siblings), :link(:sisters), :link(:brothers), :link(:crossed)],
    "related by blood",
  ),
  ([:link(:sisters), :link(:brothers)], "linked by two sisters or two brothers"),
  ([:side(:mothers), :side(:neither)], "not on my father’s side"),
  ([:side(:fathers), :side(:neither)], "not on my mother’s side"),
]

// Returns none if the meaning doesn't care about this trait.
fn clause(meaning: Meaning, kind: Trait) -> Text? {
  var unsaid = kind.pieces().filter(piece => meaning.pieces.has(piece))
  if unsaid.is_empty() or unsaid == kind.pieces() { return none }

  var phrases = List<Str>()
  for (group, phrase) in shorthands {
    if not group.all(piece => unsaid.has(piece)) { continue }
    unsaid.retain(piece => not group.has(piece))
    phrases.push(phrase)
  }

  (unsaid.map(piece_phrase) + phrases).join(" or ")
}

fn meaning_in_english(meaning: Meaning) -> Text {
  clauses = Trait.all.filter_map(kind => clause(meaning, kind))
  if clauses.is_empty() { "anyone at all" } else { "anyone who is {clauses.join(", and ")}" }
}

// A definition as it would be in a dictionary.
pub fn definition_in_english(definition: Definition) -> Text {
  meanings = definition.meanings.filter(meaning => not meaning.pieces.is_empty())
  meanings.map(meaning_in_english).join("; also ")
}

// The same as a sentence, cut into a part for each meaning. A blank meaning's part is empty.
pub fn sentence_parts(definition: Definition) -> List<Text> {
  meanings = definition.meanings
  List.filled_by(meanings.size, i => {
    if meanings[i].pieces.is_empty() { return "" }
    start = if meanings[..i].all(meaning => meaning.pieces.is_empty()) { "" } else { "also " }
    end = if meanings[i + 1..].all(meaning => meaning.pieces.is_empty()) { "." } else { ";" }
    "{start}{meaning_in_english(meanings[i])}{end}"
  })
}
