// The page in windows of different sizes.
import test_tabs { css, open_tab }
import ./player { open_word, pick }
import ./saves { opened_with, played }

with test_tabs

test "on a phone that's held sideways, the panel doesn't cover the answer" {
  tab = open_tab("/")
  tab.resize(844, 390)
  for name in ["Otto", "Teo"] { tab.press_in(name, "enter") }
  expect not tab.bounding_box(css(".traits")).overlaps(tab.bounding_box(css(".panel")))
}

test "the moons of finished languages don't push the help under the panel" {
  tab = opened_with(played(0))
  tab.resize(1024, 768)
  expect not tab.bounding_box("How to play").overlaps(tab.bounding_box(css(".panel")))
}

test "on a phone, a third meaning leaves room for Remove" {
  tab = open_tab("/")
  tab.resize(360, 740)
  open_word(tab, :nema)
  pick(tab, ["Another meaning", "Another meaning"])
  expect not tab.overflows_horizontally(css(".scroller"))
}
