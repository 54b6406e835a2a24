// The title, the choice of language and the help.
import icons { Icon }
import ./chooser { Chooser }
import ./game
import ./help { Help }
import ./rules/language { Language, inherited_languages }
import ./scene
import ./sound/sound

table difficulty(language: Language) -> Str? {
  :nuli        => "The gentlest, and the place to start"
  :sevani      => "A little harder"
  :torru       => "Harder, and one word has two meanings"
  :ishka       => "The hardest, and two words have two meanings"
  :invented(_) => none
}

pub view Masthead() {
  var is_help_open = false
  var is_chooser_open = false
  live is_invented = game.language is :invented(_)

  fn choose(language: Language) {
    @is_chooser_open = false
    scene.change_language(language)
  }

  <header>
    <h1>"What Do I Call Her"</h1>
    <div class="languages" role="group" aria-label="Language">
      for language in inherited_languages key language {
        <button
          class="plain"
          aria-pressed={language == game.language}
          data-tip={difficulty(language)}
          on.click={scene.change_language(language)}
        >
          {language.label()}
          if game.has_finished(language) { <Icon name={icons.moon_star} aria-label="finished"/> }
        </button>
      }
      <button
        class="plain"
        aria-haspopup="dialog"
        aria-pressed={@is_invented}
        data-tip="999 more, each invented from its number"
        on.click={@is_chooser_open = true}
      >
        if @is_invented { {game.language.label()} } else { "More" }
      </button>
    </div>
    <div class="tools">
      <button
        class="ghost icon"
        aria-label="Mute"
        data-tip="Mute"
        aria-pressed={sound.is_muted}
        on.click={sound.set_muted(not sound.is_muted)}
      >
        <Icon name={if sound.is_muted { icons.volume_x } else { icons.volume_2 }}/>
      </button>
      <button
        class="ghost icon"
        aria-label="How to play"
        data-tip="How to play"
        on.click={@is_help_open = true}
      >
        <Icon name={icons.circle_question_mark}/>
      </button>
    </div>
    if @is_help_open { <Help on.close={@is_help_open = false}/> }
    if @is_chooser_open {
      <Chooser on.choose={choose(value)} on.close={@is_chooser_open = false}/>
    }
  </header>
}
