import test_tabs { css, open_tab }
import ./player { headline, open_word, text_of }

with test_tabs

test "the longest answer fits its caption, and the page fits the window" {
  (width, height) = each((360, 740), (700, 900), (1024, 700), (1440, 900))
  tab = open_tab("/")
  tab.resize(width, height)
  tab.click("Ishka")
  open_word(tab, :mido)
  for name in ["Hal", "Wen"] { tab.press_in(name, "enter") }
  expect headline(tab) == "Hal calls Wen mido"
  expect tab.is_visible("Wen is his wife’s sister’s daughter’s husband’s father’s brother’s wife.")

  caption = tab.bounding_box(css(".caption"))
  for part in tab.bounding_boxes(css(".headline, .detail, .traits, .caption .buttons")) {
    expect part.y >= caption.y and part.y + part.height <= caption.y + caption.height
  }

  expect not tab.bounding_box(css(".caption .buttons"))
    .overlaps(tab.bounding_box(css(".headline .word")))
  expect not tab.overflows_horizontally(css("html"))
  expect not tab.overflows_horizontally(css(".words"))
}

// Other tests find a piece's button by its label, so they'd pass if two labels changed places.
// These were worked out by hand, and have all twenty between them.
const described: List<(Str, Str, Str)> = [
  ("Bea", "Gret", "2+ above, direct line, mother’s, female, older, same sex"),
  ("Ida", "Teo", "1 above, two brothers, father’s, male, older, other sex"),
  ("Bea", "Pia", "1 above, a marriage, mother’s, female, older, same sex"),
  ("Kit", "Hana", "same, siblings, neither, female, older, other sex"),
  ("Rafe", "Joss", "1 below, sister & brother, neither, male, younger, same sex"),
  ("Cora", "Fia", "2+ below, two sisters, mother’s, female, older, same sex"),
]

test "the caption gives each trait of a pair by its right name" {
  tab = open_tab("/")
  for (speaker, other, traits) in described {
    for name in [speaker, other] { tab.press_in(name, "enter") }
    expect text_of(tab, ".traits dt") == "Generation Link Side Sex Age Likeness"
    expect tab.texts(css(".traits dd")).join(", ") == traits
    tab.press("escape")
  }
}
