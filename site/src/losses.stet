// The notice that some progress had to be thrown away.
import icons { Icon }
import ./game
import ./rules/language { Language, inherited_languages, invented_languages }

table notebook_name(language: Language) -> Text {
  :invented(_) => "notebook for {language.label()}"
  else         => "{language.label()} notebook"
}

pub view Losses() {
  live languages = inherited_languages + invented_languages()
  live lost = @languages.filter(language => game.losses.has(:notebook(language)))
  live unsaved = @languages.filter(language => game.losses.has(:unsaved(language)))

  // On a narrow screen, the page may have been left scrolled down to the panel.
  task come_into_view {
    _ = await Window.next_frame()
    Window.scroll_into_view("losses")
  }

  <div class="losses" id="losses">
    <Icon name={icons.triangle_alert}/>
    <div role="alert">
      for language in @lost key language {
        <p>"Your {notebook_name(language)} couldn’t be read, so it has started over."</p>
      }
      for language in @unsaved key language {
        <p>
          "Some of your play in {language.label()} couldn’t be saved, and has gone, since another tab changed that notebook."
        </p>
      }
      if game.losses.has(:unreadable_text) { <p>"Some saved progress couldn’t be read."</p> }
    </div>
    <button class="primary" on.click={game.dismiss_losses()}>"OK"</button>
  </div>
}
