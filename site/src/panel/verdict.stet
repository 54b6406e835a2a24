// A draft in English, the button that checks it, and the pair that it got wrong.
import ../game
import ../rules/family { Pair }
import ../rules/judge { is_mistaken }
import ../rules/language { Word }
import ../scene
import ../word_views { PairLink }
import ./sentence { Sentence }

pub view Verdict(word: Word, open: Size) {
  var mistake: Pair? = none
  live draft = game.notebook.draft(word)

  fn check() {
    @mistake = game.submit(word)
    if @mistake is some(pair) { scene.ask(pair) } else { Window.focus("defined") }
  }

  <footer class="verdict">
    <p class="remark" role="status">
      match @mistake {
        some(pair) if is_mistaken(@draft, word, pair) => <Mistake
          key={pair}
          word={word}
          pair={pair}
        />
        some(_) => "That pair is right now. Check again, for all the others."
        none => "Two pieces in one row mean “either”. A row that you leave alone doesn’t matter."
      }
    </p>
    <Sentence word={word} open={open}/>
    <button class="primary" disabled={@draft.is_blank()} on.click={check()}>"Check"</button>
  </footer>
}

view Mistake(word: Word, pair: Pair) {
  <span class="mistake">
    "Not quite. "
    <PairLink pair={pair}/>
    if word.is_used_for(pair) {
      ", but your definition leaves {pair.other.sex.object} out."
    } else {
      ", but your definition makes {pair.other.sex.object} {word.spelling()}."
    }
  </span>
}
