// The strip under the tree, which says what was just heard and what to do next.
import icons { Icon }
import ./game
import ./panel/desk
import ./rules/clues { can_be_asked }
import ./rules/definition { Trait }
import ./rules/family { Pair, Person, baby }
import ./rules/kinship { kinship }
import ./rules/route { in_english }
import ./scene
import ./wording { piece_label, trait_label }
import ./word_views { WordLink }

pub view Caption() {
  <div class="caption" tabindex="-1">
    <div class="says" role="status">
      match scene.current {
        :waiting => {
          <p class="headline">"Pick someone to speak."</p>
          <p class="detail">"Then pick anyone else, and hear what the first calls the second."</p>
        }
        :speaking(person) => <Prompt speaker={person}/>
        :asked(pair) => <Answer pair={pair}/>
      }
    </div>
    if scene.speaker is some(speaker) and speaker != baby and desk.draft?.is_blank() == false {
      <p class="legend">
        "Dashed rings show whom your {desk.word.name} picks for {speaker.label}."
      </p>
    }
    <div class="buttons">
      if scene.asked is some(pair) and can_be_asked(pair.reversed()) {
        <button class="small" on.click={scene.ask(pair.reversed())}>
          <Icon name={icons.arrow_left_right}/>"Ask the other way"
        </button>
      }
      if scene.speaker is not none {
        <button class="small" on.click={scene.clear()}>
          <Icon name={icons.users}/>"New speaker"
        </button>
      }
    </div>
    if scene.asked is some(pair) { <Traits pair={pair}/> }
  </div>
}

view Prompt(speaker: Person) {
  if speaker == baby {
    <p class="headline">"{baby.label} can’t talk yet."</p>
    <p class="detail">"She has only the words that have been sung to her."</p>
  } else {
    <p class="headline">"What does {speaker.label} call…"</p>
    <p class="detail">"Pick anyone else to hear {speaker.sex.possessive} word for them."</p>
  }
}

view Answer(pair: Pair) {
  live verb = if pair.speaker == baby { "will call" } else { "calls" }

  <p class="headline">
    if game.known_term(pair) is some(word) {
      "{pair.speaker.label} {@verb} {pair.other.label} "
      <WordLink word={word}/>
    } else {
      "{pair.speaker.label} has no word for {pair.other.label} yet."
    }
  </p>
  <p class="detail">"{pair.other.label} is {in_english(pair)}."</p>
}

// The pair as a language sees it, in the same pieces that definitions are made of.
view Traits(pair: Pair) {
  <dl class="traits">
    for kind in Trait.all {
      <div><dt>{trait_label(kind)}</dt><dd>{piece_label(kind.piece_of(kinship(pair)))}</dd></div>
    }
  </dl>
}
