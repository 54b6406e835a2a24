// The pairs that the player has heard use a word, and how the draft does on all that they've heard.
import icons { Icon }
import ../game
import ../rules/family { Pair }
import ../rules/judge { is_mistaken }
import ../rules/language { Word }
import ../rules/route { in_english }
import ../scene
import ../word_views { WordChip }

pub view Evidence(word: Word) {
  live draft = game.notebook.draft(word)
  live uses = game.notebook.uses_of(word)
  live overreach = game.notebook.overreach_of(word)

  <section class="evidence" aria-label="Heard so far">
    <ul>
      for pair in @uses key pair {
        <Use pair={pair}>
          if not is_mistaken(@draft, word, pair) {
            <Icon name={icons.check} class="mark right" aria-label="picked"/>
          } else if not @draft.is_blank() {
            <span class="mark wrong">"left out"</span>
          }
        </Use>
      }
      for pair in @overreach key pair {
        <Use pair={pair}>
          <span class="mark wrong">"picked, but " <WordChip word={word.language.term(pair)}/></span>
        </Use>
      }
    </ul>
    if @uses.is_empty() {
      <p class="nothing">
        "You haven’t heard anyone say "
        <i>{word.name}</i>
        " yet. Ask around the tree, or hear an example."
      </p>
    }
  </section>
}

view Use(pair: Pair, children: view()) {
  <li>
    <button class="plain use" aria-current={scene.asked == pair} on.click={scene.ask(pair)}>
      <span class="names">"{pair.speaker.label} → {pair.other.label}"</span>
      <span class="route">{in_english(pair)}</span>
      children()
    </button>
  </li>
}
