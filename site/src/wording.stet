// How the page names and colors the things in the rules.
import icons
import ./rules/coinage { Gift }
import ./rules/definition { Piece, Trait }
import ./rules/language { Word }
import ./rules/verses { Verse }

// Which of the style sheet's colors a word has.
pub fn hue(word: Word) -> Text { "{word.place()}" }

pub table trait_label(kind: Trait) -> Str {
  :generation => "Generation"
  :link       => "Link"
  :side       => "Side"
  :sex        => "Sex"
  :likeness   => "Likeness"
  :age        => "Age"
}

pub table piece_label(piece: Piece) -> Str {
  :generation(:far_above) => "2+ above"
  :generation(:above)     => "1 above"
  :generation(:level)     => "same"
  :generation(:below)     => "1 below"
  :generation(:far_below) => "2+ below"
  :link(:line)            => "direct line"
  :link(:siblings)        => "siblings"
  :link(:sisters)         => "two sisters"
  :link(:brothers)        => "two brothers"
  :link(:crossed)         => "sister & brother"
  :link(:marriage)        => "a marriage"
  :side(:mothers)         => "mother’s"
  :side(:fathers)         => "father’s"
  :side(:neither)         => "neither"
  :sex(:female)           => "female"
  :sex(:male)             => "male"
  :likeness(:alike)       => "same sex"
  :likeness(:unlike)      => "other sex"
  :age(:older)            => "older"
  :age(:younger)          => "younger"
}

// What the less obvious pieces mean.
pub table piece_help(piece: Piece) -> Str? {
  :link(:line)       => "Parents, children, grandparents, grandchildren and so on"
  :link(:sisters)    => "Our branches began with two sisters, as with my mother’s sister’s child. One of us may be one of the two."
  :link(:brothers)   => "Our branches began with two brothers, as with my father’s brother’s child. One of us may be one of the two."
  :link(:crossed)    => "Our branches began with a sister and a brother, as with my mother’s brother’s child. One of us may be one of the two."
  :link(:marriage)   => "We share no blood. This includes a wife or a husband."
  :side(:mothers)    => "My mother, and everyone whom I reach through her"
  :side(:fathers)    => "My father, and everyone whom I reach through him"
  :side(:neither)    => "My siblings, spouse and children, and everyone whom I reach through them"
  :likeness(:alike)  => "We’re both female, or both male"
  :likeness(:unlike) => "One of us is female, and the other is male"
  else               => none
}

// Joins names as in "Lena, Joss and Bea".
pub fn listed(names: [Str]) -> Text {
  last = names.last() else return ""
  if names.size == 1 { last } else { "{names[..names.size - 1].join(", ")} and {last}" }
}

pub table gift(verse: Verse) -> icons.Drawing {
  :lamp              => icons.lamp
  :shell             => icons.shell
  :song              => icons.music
  :boat              => icons.sailboat
  :star              => icons.star
  :milk              => icons.milk
  :plume             => icons.feather
  :fish              => icons.fish
  :drum              => icons.drum
  :willow            => icons.leaf
  :bell              => icons.bell
  :lily              => icons.flower
  :fire              => icons.flame
  :key               => icons.key_round
  :apple             => icons.apple
  :pine              => icons.tree_pine
  :wool              => icons.cloud
  :stone             => icons.mountain
  :bird              => icons.bird
  :pearl             => icons.gem
  :anchor            => icons.anchor
  :compass           => icons.compass
  :breeze            => icons.wind
  :turtle            => icons.turtle
  :sun               => icons.sunrise
  :invented(coinage) => drawing_of(coinage.gift())
}

table drawing_of(thing: Gift) -> icons.Drawing {
  :snail     => icons.snail
  :hare      => icons.rabbit
  :cat       => icons.cat
  :cherry    => icons.cherry
  :vine      => icons.grape
  :corn      => icons.wheat
  :umbrella  => icons.umbrella
  :rainbow   => icons.rainbow
  :snowflake => icons.snowflake
  :crown     => icons.crown
  :book      => icons.book_open
  :guitar    => icons.guitar
  :cake      => icons.cake_slice
  :clover    => icons.clover
  :seed      => icons.sprout
  :nut       => icons.nut
  :map       => icons.map
  :clock     => icons.clock
  :castle    => icons.castle
  :train     => icons.train_front
  :balloon   => icons.balloon
  :rose      => icons.rose
}
