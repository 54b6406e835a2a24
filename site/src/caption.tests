import test_tabs { css, open_tab }
import ./player { headline, open_word }

with test_tabs

test "the longest answer fits its caption, and the page fits the window" {
  (width, height) = each((360, 740), (700, 900), (1024, 700), (1440, 900))
  tab = open_tab("/")
  tab.resize(width, height)
  tab.click("Ishka")
  open_word(tab, :mido)
  for name in ["Hal", "Wen"] { tab.press_in(name, "enter") }
  expect headline(tab) == "Hal calls Wen mido"
  expect tab.is_visible("Wen is his wife’s sister’s daughter’s husband’s father’s brother’s wife.")

  caption = tab.bounding_box(css(".caption"))
  for part in tab.bounding_boxes(css(".headline, .detail, .traits, .caption .buttons")) {
    expect part.y >= caption.y and part.y + part.height <= caption.y + caption.height
  }

  expect not tab.bounding_box(css(".caption .buttons"))
    .overlaps(tab.bounding_box(css(".headline .word")))
  expect not tab.overflows_horizontally(css("html"))
  expect not tab.overflows_horizontally(css(".words"))
}
