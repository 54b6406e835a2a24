// The pairs that the player has heard use a word, and how the draft does on all that they've heard.
import icons { Icon }
import ../game
import ../rules/family { Pair }
import ../rules/judge { is_mistaken }
import ../rules/language { Word }
import ../rules/route { in_english }
import ../scene
import ../word_views { WordChip }

pub view Evidence(word: Word) {
  live pairs = game.notebook.evidence(word)

  <section class="evidence" aria-label="Heard so far">
    <ul>
      for pair in @pairs key pair {
        <li>
          <button class="plain use" aria-current={scene.asked == pair} on.click={scene.ask(pair)}>
            <span class="names">"{pair.speaker.label} → {pair.other.label}"</span>
            <span class="route">{in_english(pair)}</span>
            <Mark word={word} pair={pair}/>
          </button>
        </li>
      }
    </ul>
    if not @pairs.any(pair => word.is_used_for(pair)) {
      <p class="nothing">
        "You haven’t heard anyone say "
        <i>{word.spelling()}</i>
        " yet. Ask around the tree, or hear an example."
      </p>
    }
  </section>
}

view Mark(word: Word, pair: Pair) {
  live draft = game.notebook.draft(word)

  if not is_mistaken(@draft, word, pair) {
    <Icon name={icons.check} class="mark right" aria-label="picked"/>
  } else if not word.is_used_for(pair) {
    <span class="mark wrong">"picked, but " <WordChip word={word.language().term(pair)}/></span>
  } else if not @draft.is_blank() {
    <span class="mark wrong">"left out"</span>
  }
}
