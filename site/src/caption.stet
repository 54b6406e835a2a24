// The strip under the tree, which says what was just heard and what to do next.
import icons { Icon }
import ./game
import ./panel/desk
import ./rules/clues { can_be_asked }
import ./rules/definition { Trait }
import ./rules/family { Pair, Person, baby }
import ./rules/guests { Objection }
import ./rules/kinship { kinship }
import ./rules/route { in_english }
import ./rules/verses { Verse }
import ./scene { Look }
import ./wording { listed, piece_label, trait_label }
import ./word_views { DefinitionLine, Lines, WordLink }

// Each of these has a grid in caption.css.
type Layout = bare | asking | offering | looking | gathering

pub view Caption() {
  live layout: Layout = match scene.current {
    :waiting | :singing(_) => :bare
    :asked(_) if scene.offered_look is not none => :offering
    :speaking(_) | :asked(_) => :asking
    :looking(_) => :looking
    :gathering(_, _) => :gathering
  }

  <div class="caption {@layout.name}" tabindex="-1">
    <div class="says" role="status">
      match scene.current {
        :waiting => {
          <p class="headline">"Pick someone to speak."</p>
          <p class="detail">"Then pick anyone else, and hear what the first calls the second."</p>
          <p class="detail">"Their answers will tell you who’s who in {baby.label}’s lullaby."</p>
        }
        :speaking(person) => <Prompt speaker={person}/>
        :asked(pair) => <Answer pair={pair}/>
        :looking(look) => <Callers look={look}/>
        :gathering(verse, objection) => <Summons verse={verse} objection={objection}/>
        :singing(verse) => <p class="lyrics" key={verse}><Lines verse={verse}/></p>
      }
    </div>
    // This is outside the status, or a screen reader would say it again for each guest.
    if scene.gathering is some(verse) {
      <p class="definition"><DefinitionLine word={verse.word()}/></p>
    }
    if scene.speaker is some(speaker) and speaker != baby and desk.draft?.is_blank() == false {
      <p class="legend">
        "Dashed rings show whom your {desk.word.spelling()} picks for {speaker.label}."
      </p>
    }
    <div class="buttons">
      if scene.asked is some(pair) and can_be_asked(pair.reversed()) {
        <button class="small" on.click={scene.ask(pair.reversed())}>
          <Icon name={icons.arrow_left_right}/>"Ask the other way"
        </button>
      }
      if scene.gathering is some(verse) {
        <button class="small" on.click={scene.clear()}>"Not now"</button>
        <button
          class="primary"
          disabled={scene.brought.is_empty()}
          on.click={scene.try_to_sing(verse)}
        >
          <Icon name={icons.music}/>"Sing the verse"
        </button>
      }
      if scene.speaker is not none or scene.looking is not none {
        // This may take the place of "Who else…" between the two halves of a double click.
        <button class="small" on.click={if event.click_count <= 1 { scene.clear() }}>
          <Icon name={icons.users}/>"New speaker"
        </button>
      }
      if scene.offered_look is some(look) {
        <button class="small who-else" on.click={scene.turn_round(look)}>
          <Icon name={icons.tags}/>"Who else calls {look.other.sex.object} that?"
        </button>
      }
    </div>
    if scene.examined is some(pair) { <Traits pair={pair}/> }
  </div>
}

view Prompt(speaker: Person) {
  if speaker == baby {
    <p class="headline">"{baby.label} can’t talk yet."</p>
    <p class="detail">"She has only the words that have been sung to her."</p>
  } else {
    <p class="headline">"What does {speaker.label} call…"</p>
    <p class="detail">"Pick anyone else to hear {speaker.sex.possessive} word for them."</p>
  }
}

view Answer(pair: Pair) {
  live verb = if pair.speaker == baby { "will call" } else { "calls" }

  <p class="headline">
    if game.known_term(pair) is some(word) {
      "{pair.speaker.label} {@verb} {pair.other.label} "
      <WordLink word={word}/>
    } else {
      "{pair.speaker.label} has no word for {pair.other.label} yet."
    }
  </p>
  <p class="detail">"{pair.other.label} is {in_english(pair)}."</p>
}

view Callers(look: Look) {
  <p class="headline">
    "{scene.callers.size.with_noun("relative calls", "relatives call")} {look.other.label} "
    <WordLink word={look.word}/>
  </p>
  <p class="detail callers">{listed(scene.callers.map(person => person.label))}</p>
}

view Summons(verse: Verse, objection: Objection?) {
  <p class="headline">"Bring everyone {baby.label} will call " <WordLink word={verse.word()}/></p>
  <p class="detail" class.objection={objection is not none}>
    match objection {
      none
        if scene.brought.is_empty() => "Pick them in the tree. She can’t tell you, so go by your definition."
      none => "You’ve chosen {scene.brought.size.with_noun("relative", "relatives")}."
      some(
        :missing(count)
      ) => "Everyone here belongs, but {count.with_noun("more is", "more are")} still to come."
      some(
        :uninvited(person)
      ) => "{person.label} isn’t her {verse.word().spelling()}. Pick {person.sex.object} again to send {person.sex.object} back."
    }
  </p>
}

// The pair as a language sees it, in the same pieces that definitions are made of.
view Traits(pair: Pair) {
  <dl class="traits">
    for kind in Trait.all {
      <div><dt>{trait_label(kind)}</dt><dd>{piece_label(kind.piece_of(kinship(pair)))}</dd></div>
    }
  </dl>
}
