// The lullaby, with what's left to do for each of its verses.
import icons { Icon }
import widgets/dialog
import ../game
import ../rules/guests { guests }
import ../rules/verses { Verse, lullaby }
import ../scene
import ../widths
import ../word_views { DefinitionLine, Lines }
import ../wording { gift, hue, listed }
import ./desk
import ./prefaces { Farewell, Preface }

action offer_to_start_over() {
  skip if running

  is_sure = await dialog.confirm(
    "Start {game.language.label()} over?",
    detail: "All that you’ve heard, defined and sung in this language will be forgotten.",
    accept: "Forget it all",
    is_destructive: true,
  )
  if is_sure { scene.start_over() }
}

pub view LullabyPage() {
  <div class="lullaby" id="lullaby" tabindex="-1">
    if game.has_finished(game.language) { <Farewell/> } else { <Preface/> }
    <ol>
      for verse in lullaby(game.language) key verse { <VerseCard verse={verse}/> }
    </ol>
    // Starting over clears even a blank draft, so it's offered sooner than "More" lists a number.
    if not game.notebook.is_untouched() {
      <button class="ghost small start-over" on.click={offer_to_start_over()}>
        "Start {game.language.label()} over"
      </button>
    }
  </div>
}

view VerseCard(verse: Verse) {
  live is_sung = game.notebook.sung.has(verse)
  live is_current = scene.gathering == verse or scene.singing == verse
  live unknown = verse.words().filter(word => not game.notebook.knows(word))

  // On a narrow screen, this would scroll the whole page away from the tree.
  task come_into_view {
    run while @is_current

    if not widths.is_panel_below_tree() { Window.scroll_into_view("verse-{verse.word().place()}") }
  }

  <li
    id="verse-{verse.word().place()}"
    class="verse"
    class.sung={@is_sung}
    aria-current={@is_current}
    data-hue={hue(verse.word())}
  >
    <Icon name={gift(verse)} class="gift"/>
    <p class="lines"><Lines verse={verse}/></p>
    <div class="errand">
      if @is_sung {
        "{listed(guests(verse).map(person => person.label))} came."
      } else if @unknown.first() is some(word) {
        <button class="link" on.click={desk.open(word)}>
          "Define {listed(@unknown.map(it => it.spelling()))}"
        </button>
      } else if scene.gathering == verse {
        <DefinitionLine word={verse.word()}/>
      } else {
        <button class="primary small" on.click={scene.gather(verse)}>
          "Bring her {verse.word().spelling()}"
        </button>
      }
    </div>
  </li>
}
