import test_tabs { BrowserTab, css, open_tab }
import ../player { pick, text_of }
import ../sight { is_within }

with test_tabs

fn is_in_box(tab: BrowserTab, selector: Str) -> Bool {
  is_within(tab.bounding_box(css(selector)), tab.bounding_box(css(".sentence")))
}

test "each of mido's meanings can be read whole while it's open" {
  tab = open_tab("/")
  tab.resize(1366, 768)
  pick(tab, ["Ishka", "Define mido", "2+ above", "same", "2+ below", "a marriage"])
  pick(tab, ["Another meaning", "2+ above", "same", "2+ below"])
  pick(tab, ["sister & brother", "mother’s", "neither"])
  expect text_of(tab, "#sense-1")
    == "also anyone who is in my generation or two or more generations from mine, and linked by a sister and brother, and not on my father’s side."
  expect is_in_box(tab, "#sense-1")

  tab.click("Meaning 1")
  expect text_of(tab, "#sense-0").ends_with("linked only by marriage;")
    and is_in_box(tab, "#sense-0")
  tab.click("Check")
  expect tab.count(css(".tick")) == 1
}
