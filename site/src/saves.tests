// Saved games for the page tests to start from.
import json
import test_tabs { BrowserTab, open_tab }
import ./rules/answers { answer }
import ./rules/guests { guests }
import ./rules/language { Language }
import ./rules/progress { Progress }
import ./rules/verses { lullaby }

pub const save_key = "what-do-i-call-her"

// Every word is defined, and every verse is sung but the last few of each language.
pub fn played(verses_left: Size) -> Text {
  var saved = Progress()
  for language in Language.all {
    for word in language.words() {
      saved.revise(word, answer(word))
      expect saved.submit(word) is none
    }

    for verse in lullaby(language).reversed()[verses_left..] {
      expect saved.sing(verse, guests(verse)) is none
    }
  }

  json.encode(saved)
}

pub fn nearly_finished() -> Text { played(1) }

pub fn opened_with(save: Str) -> BrowserTab {
  tab = open_tab("/")
  tab.store(:local, save_key, save)
  tab.reload()
  tab
}
