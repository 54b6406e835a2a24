// Saved games for the page tests to start from, and tabs that open them.
import json
import test_tabs { BrowserTab, open_blank_tab, open_tab }
import ../rules/answers { answer, inherited_verses }
import ../rules/guests { guests }
import ../rules/language { Language, inherited_languages, invented_languages }
import ../rules/progress { Progress }
import ../rules/verses { Verse, lullaby }

pub const save_key = "what-do-i-call-her"

// Every word is defined, and every verse is sung but the last few of each language.
pub fn played(
  verses_left: Size = 0,
  languages: [Language] = inherited_languages,
  last: Language = :nuli,
) -> Text {
  var saved = Progress()
  saved.choose(last)
  for language in languages {
    for word in language.words() {
      saved.revise(word, answer(word))
      expect saved.submit(word) is none
    }

    verses = lullaby(language).reversed()
    for verse in verses[min(verses_left, verses.size)..] {
      expect saved.sing(verse, guests(verse)) is none
    }
  }

  json.encode(saved)
}

pub fn finished(languages: [Language] = inherited_languages, last: Language = :nuli) -> Text {
  played(verses_left: 0, languages: languages, last: last)
}

pub fn nearly_finished(
  languages: [Language] = inherited_languages,
  last: Language = :nuli,
) -> Text {
  played(verses_left: 1, languages: languages, last: last)
}

pub fn nothing_sung(languages: [Language] = inherited_languages, last: Language = :nuli) -> Text {
  played(verses_left: inherited_verses.size, languages: languages, last: last)
}

// The four are finished too, and No. 999 is showing.
pub fn twenty_finished() -> Text {
  finished(languages: inherited_languages + invented_languages()[979..], last: :invented(999))
}

// The four, each with one verse left and nothing heard, as they were saved before there were
// invented languages.
pub const older_save: Str = embed "older_save.json"

// These are written out, so that `dalo_save` stays as the first release wrote it.
pub const dalo_defined =
  `[["dalo",{"senses":[{"pieces":[{"generation":"above"},{"sex":"male"}]}]}]]`

pub const otto_to_teo = `{"speaker":"otto","other":"teo"}`

// With no arguments, it's a true save, in which dalo has been heard, defined and sung.
pub fn dalo_save(
  filed_under: Str = "nuli",
  heard: Str = otto_to_teo,
  drafts: Str = dalo_defined,
  accepted: Str = dalo_defined,
  sung: Str = `"shell"`,
) -> Text {
  book = "\{\"heard\":[{heard}],\"drafts\":{drafts},\"accepted\":{accepted},\"sung\":[{sung}]}"
  "\{\"last_language\":\"{filed_under}\",\"notebooks\":[[\"{filed_under}\",{book}]]}"
}

pub fn opened_with(save: Str) -> BrowserTab {
  tab = open_tab("/")
  tab.store(:local, save_key, save)
  tab.reload()
  tab
}

pub type Pointer = mouse | finger

// The window has this size from the start, since that decides the tree's first zoom.
pub fn opened_in(
  width: Int,
  height: Int,
  save: Str? = none,
  pointer: Pointer = :mouse,
) -> BrowserTab {
  tab = open_blank_tab()
  if pointer == :finger { tab.add_touch_screen() }
  tab.resize(width, height)
  tab.store(:local, save_key, save)
  tab.visit("/")
  tab
}
