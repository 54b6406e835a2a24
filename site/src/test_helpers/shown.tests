// What the page shows, which the page tests read back.
import test_tabs { BrowserTab, css }

pub fn text_of(tab: BrowserTab, selector: Str) -> Text { tab.texts(css(selector)).join(" ") }

pub fn headline(tab: BrowserTab) -> Text { text_of(tab, ".headline") }

pub fn language_shown(tab: BrowserTab) -> Text { text_of(tab, ".languages [aria-pressed=true]") }

// As in ["4 of 5 sung", "6 of 6 defined"].
pub fn tallies(tab: BrowserTab) -> List<Text> { tab.texts(css(".leaves small")) }

// The sentences that say what was thrown away.
pub fn notice(tab: BrowserTab) -> List<Text> { tab.texts(css("[role=alert] p")) }

pub fn who_is_picked(tab: BrowserTab) -> List<Text> {
  tab.texts(css(".relative[aria-pressed=true] .name"))
}

pub fn who_is_tagged(tab: BrowserTab) -> List<Text> { tab.texts(css(".relative:has(.tag) .name")) }

pub fn who_is_brought(tab: BrowserTab) -> List<Text> { tab.texts(css(".brought .name")) }

// The heard pairs on the notebook's open page, as in "Lev → Runa".
pub fn pairs_listed(tab: BrowserTab) -> List<Text> { tab.texts(css(".evidence .use .names")) }

pub fn pieces_pressed(tab: BrowserTab) -> List<Text> { tab.texts(css(".piece[aria-pressed=true]")) }
