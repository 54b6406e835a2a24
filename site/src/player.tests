// The steps that a player takes, which the page tests share.
import test_tabs { BrowserTab, css }
import ./rules/answers { senses_of }
import ./rules/language { Word }
import ./wording { piece_label }

pub fn text_of(tab: BrowserTab, selector: Str) -> Text { tab.texts(css(selector)).join(" ") }

pub fn headline(tab: BrowserTab) -> Text { text_of(tab, ".headline") }

pub fn pick(tab: BrowserTab, names: [Str]) {
  for name in names { tab.click(name) }
}

pub fn turn_to(tab: BrowserTab, leaf: Str) { tab.click(css(".leaves [role=tab]", showing: leaf)) }

pub fn open_word(tab: BrowserTab, word: Word) {
  turn_to(tab, "Notebook")
  tab.click(css(".words [role=tab]", text: word.name))
}

// Writes a right definition of the word, and has it checked.
pub fn define(tab: BrowserTab, word: Word) {
  open_word(tab, word)
  for index, pieces in senses_of(word) {
    if index > 0 { tab.click("Another meaning") }
    for piece in pieces { tab.click(piece_label(piece)) }
  }

  tab.click("Check")
}
