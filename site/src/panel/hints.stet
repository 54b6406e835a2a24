// Three kinds of help with a word, from the mildest to the strongest.
import icons { Icon }
import ../game
import ../rules/clues { Contrast, contrasts, examples }
import ../rules/language { Word }
import ../sayings { saying, source_of }
import ../scene
import ../word_views { PairLink }
import ../wording { trait_label }

type Hint = near_miss(Contrast) | saying

pub view Hints(word: Word) {
  var shown: Hint? = none
  var near_misses_heard = 0
  live new_example = examples(word).first_where(pair => not game.notebook.heard.has(pair))

  fn hear_example() {
    @shown = none
    scene.ask(@new_example else return)
  }

  fn hear_near_miss() {
    all = contrasts(word)
    contrast = all[@near_misses_heard % all.size]
    @near_misses_heard += 1
    @shown = :near_miss(contrast)
    game.hear(contrast.inside)
    scene.ask(contrast.outside)
  }

  <div class="hints" role="group" aria-label="Hints">
    <button class="small" disabled={@new_example is none} on.click={hear_example()}>
      <Icon name={icons.ear}/>"An example"
    </button>
    <button class="small" on.click={hear_near_miss()}>
      <Icon name={icons.split}/>"A near miss"
    </button>
    <button
      class="small"
      aria-pressed={@shown == :saying}
      on.click={@shown = if @shown == :saying { none } else { :saying }}
    >
      <Icon name={icons.quote}/>"A saying"
    </button>
  </div>
  if @shown is some(hint) {
    <p class="hint" role="status">
      match hint {
        :near_miss(contrast) => <NearMiss contrast={contrast}/>
        :saying => {
          "{source_of(word)} says, " <q>{saying(word)}</q>
        }
      }
    </p>
  }
}

view NearMiss(contrast: Contrast) {
  <PairLink pair={contrast.inside}/> ", but " <PairLink pair={contrast.outside}/>
  ". The only difference is " <b>{trait_label(contrast.differs_in)}</b> "."
}
