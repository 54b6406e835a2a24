// The steps that a player takes, which the page tests share.
import test_tabs { BrowserTab, css }
import ./rules/language { Word }

pub fn text_of(tab: BrowserTab, selector: Str) -> Text { tab.texts(css(selector)).join(" ") }

pub fn headline(tab: BrowserTab) -> Text { text_of(tab, ".headline") }

pub fn pick(tab: BrowserTab, names: [Str]) {
  for name in names { tab.click(name) }
}

pub fn open_word(tab: BrowserTab, word: Word) {
  tab.click(css(".words [role=tab]", text: word.name))
}
