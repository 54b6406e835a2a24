// The pairs that the player has heard use a word.
import ../game
import ../rules/family { Pair }
import ../rules/language { Word }
import ../rules/route { in_english }
import ../scene

pub view Evidence(word: Word) {
  live uses = game.notebook.uses_of(word)

  <section class="evidence" aria-label="Heard so far">
    if @uses.is_empty() {
      <p class="nothing">
        "You haven’t heard anyone say "
        <i>{word.name}</i>
        " yet. Ask around the tree, or hear an example."
      </p>
    }
    <ul>
      for pair in @uses key pair { <Use pair={pair}/> }
    </ul>
  </section>
}

view Use(pair: Pair) {
  <li>
    <button class="plain use" aria-current={scene.asked == pair} on.click={scene.ask(pair)}>
      <span class="names">"{pair.speaker.label} → {pair.other.label}"</span>
      <span class="route">{in_english(pair)}</span>
    </button>
  </li>
}
