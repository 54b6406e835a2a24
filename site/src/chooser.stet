// The dialog in which an invented language is chosen.
import unicode
import widgets/dialog
import ./game
import ./rules/family { baby }
import ./rules/invention { Number }
import ./rules/language { Language }
import ./rules/verses { lullaby }

fn read_number(typed: Str) -> Number? { Number.of(try unicode.trim(typed).parse_digits(10)) }

pub view Chooser(on.choose: Language, on.close) {
  var typed = ""
  var refusals = 0
  live begun = game.begun()

  fn play() {
    if read_number(@typed) is some(number) { return on.choose(:invented(number)) }
    @refusals += 1
    Window.focus("number")
  }

  <dialog.Dialog class="chooser light" aria-label="More languages" on.close={on.close()}>
    <h2>"More languages"</h2>
    <p>"{baby.label}’s cousins have made up 999 more. A number gives everyone the same one."</p>
    <form on.submit={play()}>
      <label>
        "Number"
        <input
          id="number"
          inputmode="numeric"
          autocomplete="off"
          autofocus
          aria-invalid={@refusals > 0}
          aria-describedby={if @refusals > 0 { "refusal" } else { none }}
          value={edit @typed}
          on.input={@refusals = 0}
        />
      </label>
      // The key draws it afresh each time, so that a screen reader says it again.
      if @refusals > 0 {
        <p id="refusal" role="alert" key={@refusals}>"Pick a whole number from 1 to 999."</p>
      }
      <div class="row">
        <button class="primary">"Play"</button>
        <button type="button" on.click={on.choose(game.pick_surprise())}>"Surprise me"</button>
        <button type="button" class="ghost end" on.click={on.close()}>"Close"</button>
      </div>
    </form>
    if not @begun.is_empty() {
      <h3>"Go back to"</h3>
      <ul>
        for language in @begun key language {
          sung = game.notebook_in(language).sung.size
          <li>
            <button aria-current={language == game.language} on.click={on.choose(language)}>
              "{language.label()}, {sung} of {lullaby(language).size} sung"
            </button>
          </li>
        }
      </ul>
    }
  </dialog.Dialog>
}
