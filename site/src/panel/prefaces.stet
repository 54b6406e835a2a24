// What's written above a lullaby, before and after it has been sung.
import icons { Icon }
import ../game
import ../rules/family { baby }
import ../rules/language { Language, inherited_languages }
import ../rules/verses { lullaby }
import ../scene

pub view Preface() {
  live label = game.language.label()

  <p class="preface">
    "{baby.label} is three days old. "
    if game.language.origin() is some(origin) {
      title = if origin.keeper.sex == :female { "great-grandmother" } else { "great-grandfather" }
      "Her {title} {origin.keeper.label} brought this song from {origin.homeland}, in the language called {@label}. "
    } else {
      "{baby.label}’s cousins made this language up, called it {@label}, and wrote her a song in it. "
    }
    "It names everyone who will come to her cradle, in words that fit no English ones. "
    <b>"Ask the family, define each word, and bring the right relatives for every verse."</b>
  </p>
}

// What a real language has in common with this one.
table real_language_like(language: Language) -> Str? {
  :nuli        => "Hawaiian also counts by generation. It has one word for a mother and an aunt, and calls cousins by the words for siblings."
  :sevani      => "Seneca also calls a mother’s sister “mother”, and her children “sister” and “brother”."
  :torru       => "Tamil also counts the children of two sisters or two brothers as siblings, and groups the other cousins with in-laws."
  :ishka       => "Crow also lets a link outweigh a generation. It calls a father’s sister’s son “father”."
  :invented(_) => none
}

pub view Farewell() {
  live is_invented = game.language is :invented(_)
  live next = inherited_languages.first_where(language => not game.has_finished(language))

  task come_into_view { Window.scroll("lullaby", 0, 0) }

  fn sing_through() {
    scene.perform(lullaby(game.language))
    Window.scroll_to("stage")
  }

  <section class="farewell" aria-label="The lullaby is finished">
    <h2>"Everyone has come, and {baby.label} is asleep."</h2>
    <p>
      "You learned {game.language.label()} after hearing {game.notebook.heard_by_last_verse().with_noun("pair", "pairs")}. "
      if real_language_like(game.language) is some(remark) { "It’s invented, but {remark}" }
    </p>
    if @next is none and not @is_invented {
      <p><b>"That was the last of the four. Good night."</b></p>
    }
    <div class="row">
      <button on.click={sing_through()}>
        <Icon name={icons.music}/>"Sing it through"
      </button>
      if not @is_invented and @next is some(language) {
        <button class="primary" on.click={scene.change_language(language)}>
          "Learn {language.label()}"
        </button>
      } else {
        <button class="primary" on.click={scene.change_language(game.pick_surprise())}>
          "Another language"
        </button>
      }
    </div>
  </section>
}
