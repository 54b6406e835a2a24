import json
import test_tabs { BoundingBox, css, open_tab }
import ./rules/answers { defined_by, meanings_of }
import ./rules/definition { Piece }
import ./rules/progress { Progress }
import ./test_helpers/player { open_word, pick }
import ./test_helpers/saves { nothing_sung, opened_in }
import ./test_helpers/shown { headline, text_of }
import ./test_helpers/sight { expect_caption_to_fit, is_within, windows }

with test_tabs

test "the longest answer fits its caption, and the page fits the window" {
  (width, height) = each((360, 740), (700, 900), (1024, 700), (1440, 900))
  tab = open_tab("/")
  tab.resize(width, height)
  tab.click("Ishka")
  open_word(tab, :mido)
  pick(tab, ["Hal", "Wen"], using: :keyboard)
  expect headline(tab) == "Hal calls Wen mido"
  expect tab.is_visible("Wen is his wife’s sister’s daughter’s husband’s father’s brother’s wife.")
  expect_caption_to_fit(tab)
  expect not tab.overflows_horizontally(css(".words"))
}

// Other tests find a piece's button by its label, so they'd pass if two labels changed places.
// These were worked out by hand, and have all twenty between them.
const described: List<(Str, Str, Str)> = [
  ("Bea", "Gret", "2+ above, direct line, mother’s, female, older, same sex"),
  ("Ida", "Teo", "1 above, two brothers, father’s, male, older, other sex"),
  ("Bea", "Pia", "1 above, a marriage, mother’s, female, older, same sex"),
  ("Kit", "Hana", "same, siblings, neither, female, older, other sex"),
  ("Rafe", "Joss", "1 below, sister & brother, neither, male, younger, same sex"),
  ("Cora", "Fia", "2+ below, two sisters, mother’s, female, older, same sex"),
]

test "the caption gives each trait of a pair by its right name" {
  tab = open_tab("/")
  for (speaker, other, traits) in described {
    pick(tab, [speaker, other], using: :keyboard)
    expect text_of(tab, ".traits dt") == "Generation Link Side Sex Age Likeness"
    expect tab.texts(css(".traits dd")).join(", ") == traits
    tab.press("escape")
  }
}

test "on a phone, the caption has the definition for as long as guests are being picked" {
  tab = opened_in(390, 800, nothing_sung())
  tab.press_in("Bring her dalo", "enter")
  expect text_of(tab, ".definition") == "dalo: anyone who is one generation above me, and male."
  for key in ["left", "left", "enter"] { tab.press(key) }
  expect text_of(tab, ".definition") == "dalo: anyone who is one generation above me, and male."
  tab.click("Not now")
  expect tab.count(css(".definition")) == 0
}

test "on a phone, both of mido's meanings stay in sight after Mira is turned away" {
  tab = opened_in(390, 800, nothing_sung())
  pick(tab, ["Ishka", "Bring her mido", "Mira", "Sing the verse"])
  expect text_of(tab, ".detail") == "Mira isn’t her mido. Pick her again to send her back."
  expect text_of(tab, ".definition")
    == "mido: anyone who is in my generation or two or more generations from mine, and linked only by marriage; also anyone who is in my generation or two or more generations from mine, and linked by a sister and brother, and not on my father’s side."
  expect tab.is_visible(css(".definition"))
  expect_caption_to_fit(tab)
  window = BoundingBox { x: 0.0, y: 0.0, width: 390.0, height: 800.0 }
  for part in [".tree", ".caption"] { expect is_within(tab.bounding_box(css(part)), window) }
}

// A right definition of mido that says more than it needs to.
fn wordy_save() -> Text {
  meanings = meanings_of(:mido)
  spare: List<Piece> = [:sex(:female), :age(:younger), :likeness(:unlike)]
  var saved = Progress()
  saved.revise(:mido, defined_by(meanings + [meanings[1] + spare]))
  expect saved.submit(:mido) is none
  saved.choose(:ishka)
  json.encode(saved)
}

test "wherever the panel is below the tree, a long definition fits, and doesn't move the tree" {
  set_time_limit(2m)
  tab = opened_in(1366, 768, wordy_save())
  frames = windows.map(((width, height)) => {
    tab.resize(width, height)
    tab.bounding_box(css(".tree"))
  })

  pick(tab, ["Bring her mido", "Mira"])
  if each(false, true) { tab.click("Sing the verse") }
  for i, (width, height) in windows {
    tab.resize(width, height)
    (frame, panel) = (tab.bounding_box(css(".tree")), tab.bounding_box(css(".panel")))
    expect (frame.width, frame.height) == (frames[i].width, frames[i].height)
    is_below = panel.y > frame.y + frame.height
    expect tab.is_visible(css(".definition")) == is_below
    if is_below {
      expect text_of(tab, ".definition").ends_with("and younger than me, and of the other sex.")
      expect_caption_to_fit(tab)
    }
  }
}
