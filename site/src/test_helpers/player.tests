// The steps that a player takes, which the page tests share.
import test_tabs { BrowserTab, css }
import ../rules/answers { senses_of }
import ../rules/guests { guests }
import ../rules/language { Language, Word }
import ../rules/verses { Verse, lullaby }
import ../wording { piece_label }

pub fn pick(tab: BrowserTab, names: [Str]) {
  for name in names { tab.click(name) }
}

pub fn turn_to(tab: BrowserTab, leaf: Str) { tab.click(css(".leaves [role=tab]", showing: leaf)) }

// The last of the language buttons, which reads "More" or the number that's showing.
pub const more = ".languages [aria-haspopup]"

pub fn open_number(tab: BrowserTab, typed: Str) {
  tab.click(css(more))
  tab.type("Number", typed)
  tab.click("Play")
}

pub fn open_word(tab: BrowserTab, word: Word) {
  turn_to(tab, "Notebook")
  tab.click(css(".words [role=tab]", text: word.spelling()))
}

// Brings the verse's guests, by the keyboard, since the simulated browser is quick and has no
// pointer.
pub fn sing(tab: BrowserTab, verse: Verse) {
  turn_to(tab, "Lullaby")
  tab.click("Bring her {verse.word().spelling()}")
  for guest in guests(verse) { tab.press_in(guest.label, "enter") }
  tab.click("Sing the verse")
}

pub fn finish(tab: BrowserTab, language: Language) {
  for word in language.words() { define(tab, word) }
  for verse in lullaby(language) { sing(tab, verse) }
}

// Writes a right definition of the word, and has it checked.
pub fn define(tab: BrowserTab, word: Word) {
  open_word(tab, word)
  for index, pieces in senses_of(word) {
    if index > 0 { tab.click("Another meaning") }
    for piece in pieces { tab.click(piece_label(piece)) }
  }

  tab.click("Check")
}
