// What's written above a lullaby, before and after it has been sung.
import icons { Icon }
import ../game
import ../rules/family { baby }
import ../rules/language { Language, inherited_languages }
import ../rules/verses { lullaby }
import ../scene

pub view Preface() {
  live keeper = game.language.origin().keeper
  live title = if @keeper.sex == :female { "great-grandmother" } else { "great-grandfather" }

  <p class="preface">
    "{baby.label} is three days old. Her {@title} {@keeper.label} brought this song from {game.language.origin().homeland}, in the language called {game.language.label()}. "
    "It names everyone who will come to her cradle, in words that fit no English ones. "
    <b>"Ask the family, define each word, and bring the right relatives for every verse."</b>
  </p>
}

table real_cousin(language: Language) -> Str {
  :nuli   => "Hawaiian also counts by generation. It has one word for a mother and an aunt, and calls cousins by the words for siblings."
  :sevani => "Seneca also calls a mother’s sister “mother”, and her children “sister” and “brother”."
  :torru  => "Tamil also counts the children of two sisters or two brothers as siblings, and groups the other cousins with in-laws."
  :ishka  => "Crow also lets a link outweigh a generation. It calls a father’s sister’s son “father”."
}

pub view Farewell() {
  live next = inherited_languages.first_where(language => not game.has_finished(language))

  task come_into_view { Window.scroll("lullaby", 0, 0) }

  fn sing_through() {
    scene.perform(lullaby(game.language))
    Window.scroll_to("stage")
  }

  <section class="farewell" aria-label="The lullaby is finished">
    <h2>"Everyone has come, and {baby.label} is asleep."</h2>
    <p>
      "You learned {game.language.label()} after hearing {game.notebook.heard.size.with_noun("pair", "pairs")}. "
      "It’s invented, but {real_cousin(game.language)}"
    </p>
    if @next is none { <p><b>"That was the last of the four. Good night."</b></p> }
    <div class="row">
      <button on.click={sing_through()}>
        <Icon name={icons.music}/>"Sing it through"
      </button>
      if @next is some(language) {
        <button class="primary" on.click={scene.change_language(language)}>
          "Learn {language.label()}"
        </button>
      }
    </div>
  </section>
}
