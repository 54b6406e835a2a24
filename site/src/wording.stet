// How the page names and colors the things in the rules.
import ./rules/definition { Piece, Trait }
import ./rules/language { Word }

// Which of the style sheet's colors a word has.
pub fn hue(word: Word) -> Text { "{word.language.words().find(word) else 0}" }

pub table trait_label(kind: Trait) -> Str {
  :generation => "Generation"
  :link       => "Link"
  :side       => "Side"
  :sex        => "Sex"
  :likeness   => "Likeness"
  :age        => "Age"
}

pub table piece_label(piece: Piece) -> Str {
  :generation(:far_above) => "2+ above"
  :generation(:above)     => "1 above"
  :generation(:level)     => "the same"
  :generation(:below)     => "1 below"
  :generation(:far_below) => "2+ below"
  :link(:line)            => "direct line"
  :link(:siblings)        => "siblings"
  :link(:sisters)         => "two sisters"
  :link(:brothers)        => "two brothers"
  :link(:crossed)         => "sister & brother"
  :link(:marriage)        => "a marriage"
  :side(:mothers)         => "mother’s"
  :side(:fathers)         => "father’s"
  :side(:neither)         => "neither"
  :sex(:female)           => "female"
  :sex(:male)             => "male"
  :likeness(:alike)       => "same sex"
  :likeness(:unlike)      => "other sex"
  :age(:older)            => "older"
  :age(:younger)          => "younger"
}
