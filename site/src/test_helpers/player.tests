// The steps that a player takes, which the page tests share.
import test_tabs { BrowserTab, css }
import ../rules/answers { meanings_of }
import ../rules/guests { guests }
import ../rules/language { Language, Word }
import ../rules/verses { Verse, lullaby }
import ../wording { piece_label }

// The mouse or a key on a person moves a test to Chromium. A bare click event doesn't, so it's much
// quicker.
pub type Input = mouse | keyboard | bare_event

// Picks each of these people, or presses each of these buttons.
pub fn pick(tab: BrowserTab, labels: [Str], using: Input = :mouse) {
  for label in labels {
    match using {
      :mouse => tab.click(label)
      :keyboard => tab.press_in(label, "enter")
      :bare_event => tab.fire_event(label, "click")
    }
  }
}

// Lets go of whoever was picked, and hears what the speaker calls each of the others.
pub fn ask(tab: BrowserTab, speaker: Str, others: [Str]) {
  tab.press("escape")
  pick(tab, [speaker] + others, using: :bare_event)
}

pub fn turn_to(tab: BrowserTab, leaf: Str) { tab.click(css(".leaves [role=tab]", showing: leaf)) }

// The last of the language buttons, which reads "More" or the number that's showing.
pub const more = ".languages [aria-haspopup]"

pub fn open_number(tab: BrowserTab, typed: Str) {
  tab.click(css(more))
  tab.type("Number", typed)
  tab.click("Play")
}

pub fn open_word(tab: BrowserTab, word: Word) {
  turn_to(tab, "Notebook")
  tab.click(css(".words [role=tab]", text: word.spelling()))
}

// Brings the verse's guests by the keyboard, which reaches them wherever the tree has been panned.
pub fn sing(tab: BrowserTab, verse: Verse) {
  turn_to(tab, "Lullaby")
  tab.click("Bring her {verse.word().spelling()}")
  pick(tab, guests(verse).map(guest => guest.label), using: :keyboard)
  tab.click("Sing the verse")
}

pub fn finish(tab: BrowserTab, language: Language) {
  for word in language.words() { define(tab, word) }
  for verse in lullaby(language) { sing(tab, verse) }
}

// Writes a right definition of the word, and has it checked.
pub fn define(tab: BrowserTab, word: Word) {
  open_word(tab, word)
  for index, pieces in meanings_of(word) {
    if index > 0 { tab.click("Another meaning") }
    pick(tab, pieces.map(piece_label))
  }

  tab.click("Check")
}
