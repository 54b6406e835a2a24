// Where things are on the screen, which the page tests share.
import test_tabs { BoundingBox, BrowserTab, css }

// Phones both ways up, tablets, desktops, and each side of the widths where the layout changes.
pub const windows: List<(Int, Int)> = [
  (320, 568), (360, 740), (390, 844), (568, 320), (640, 900), (641, 900), (667, 375), (768, 1024),
  (844, 390), (992, 500), (993, 700), (1024, 768), (1100, 400), (1280, 600), (1680, 900),
]

// The slack is for rounding.
pub fn is_within(part: BoundingBox, whole: BoundingBox, slack: F64 = 0.5) -> Bool {
  part.x >= whole.x - slack
    and part.x + part.width <= whole.x + whole.width + slack
    and part.y >= whole.y - slack
    and part.y + part.height <= whole.y + whole.height + slack
}

// Each part of a caption that has buttons is inside it, whole, and clear of the others.
pub fn expect_caption_to_fit(tab: BrowserTab) {
  (caption, buttons) = (tab.bounding_box(css(".caption")), tab.bounding_box(css(".buttons")))
  expect not caption.overlaps(tab.bounding_box(css(".panel")))

  parts =
    tab.bounding_boxes(css(".caption :is(.word, .detail, .definition, .traits, .buttons > *)"))
  for i, part in parts { expect not parts[..i].any(other => other.overlaps(part)) }
  for part in parts + [tab.bounding_box(css(".headline")), buttons] {
    expect is_within(part, caption, slack: 0.0)
  }

  // The detail may reach under the upper row of buttons, so it's held clear of each one alone.
  expect not tab.bounding_boxes(css(".caption :is(.word, .definition)"))
    .any(part => part.overlaps(buttons))

  for whole in [
    "html",
    ".detail",
    ".buttons",
    ".buttons > :first-child",
    ".buttons > :last-child",
  ] {
    expect not tab.overflows_horizontally(css(whole))
  }
}
