// The notice that some of a save had to be thrown away.
import icons { Icon }
import ./game
import ./rules/language { Language, inherited_languages }

pub view Losses() {
  // On a narrow screen, the page may have been left scrolled down to the panel.
  task come_into_view {
    _ = await Window.next_frame()
    Window.scroll_into_view("losses")
  }

  <div class="losses" id="losses">
    <Icon name={icons.triangle_alert}/>
    <div role="alert">
      for language in inherited_languages key language {
        if game.losses.has(:notebook(language)) {
          <p>"Your {language.label()} notebook couldn’t be read, so it has started over."</p>
        }
      }
      if game.losses.has(:other) { <p>"Some saved progress couldn’t be read."</p> }
    </div>
    <button class="primary" on.click={game.dismiss_losses()}>"OK"</button>
  </div>
}
