// Where things are on the screen, which the page tests share.
import test_tabs { BoundingBox }

// Phones both ways up, tablets, desktops, and each side of the widths where the layout changes.
pub const windows: List<(Int, Int)> = [
  (320, 568), (360, 740), (390, 844), (568, 320), (640, 900), (641, 900), (667, 375), (768, 1024),
  (844, 390), (992, 500), (993, 700), (1024, 768), (1100, 400), (1280, 600), (1680, 900),
]

// Half a pixel is allowed for rounding.
pub fn is_within(part: BoundingBox, whole: BoundingBox) -> Bool {
  part.x >= whole.x - 0.5
    and part.x + part.width <= whole.x + whole.width + 0.5
    and part.y >= whole.y - 0.5
    and part.y + part.height <= whole.y + whole.height + 0.5
}
