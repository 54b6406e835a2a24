// The lullaby, with what's left to do for each of its verses.
import icons { Icon }
import ../game
import ../rules/family { baby }
import ../rules/guests { guests }
import ../rules/verses { Verse, lullaby }
import ../scene
import ../word_views { Lines }
import ../wording { definition_in_english, gift, hue, listed }
import ./desk

pub view LullabyPage() {
  live language = game.language

  <div class="lullaby" tabindex="-1">
    <p class="preface">
      "{baby.label} is three days old. Her great-grand{if @language.keeper.sex == :female { "mother" } else { "father" }} {@language.keeper.label} brought this song from {@language.homeland}, and it names everyone who will come to her cradle. But who are they? Ask the family, and define each word."
    </p>
    <ol>
      for verse in lullaby(@language) { <VerseCard verse={verse}/> }
    </ol>
  </div>
}

view VerseCard(verse: Verse) {
  live is_sung = game.notebook.sung.has(verse)
  live is_current = scene.gathering == verse or scene.singing == verse
  live unknown = verse.words().filter(word => not game.notebook.knows(word))

  <li class="verse" class.sung={@is_sung} aria-current={@is_current} data-hue={hue(verse.word)}>
    <Icon name={gift(verse)} class="gift"/>
    <p class="lines"><Lines verse={verse}/></p>
    <div class="errand">
      if @is_sung {
        "{listed(guests(verse).map(person => person.label))} came."
      } else if @unknown.first() is some(word) {
        <button class="link" on.click={desk.open(word)}>
          "Define {listed(@unknown.map(it => it.name))}"
        </button>
      } else if scene.gathering == verse {
        <i>{verse.word.name}</i> ": {definition_in_english(game.notebook.draft(verse.word))}."
      } else {
        <button class="primary small" on.click={scene.gather(verse)}>
          "Bring her {verse.word.name}"
        </button>
      }
    </div>
  </li>
}
