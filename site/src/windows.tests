// The page in windows of different sizes.
import test_tabs { BoundingBox, BrowserTab, css, open_tab }
import ./rules/definition { Trait }
import ./rules/language { invented_languages }
import ./test_helpers/player { open_number, open_word, pick }
import ./test_helpers/saves {
  finished, nothing_sung, opened_in, opened_with, played, twenty_finished,
}
import ./test_helpers/shown { language_shown }
import ./test_helpers/sight { is_within, windows }

with test_tabs

test "on a phone that's held sideways, the panel doesn't cover the answer" {
  tab = open_tab("/")
  tab.resize(844, 390)
  pick(tab, ["Otto", "Teo"], using: :keyboard)
  expect not tab.bounding_box(css(".traits")).overlaps(tab.bounding_box(css(".panel")))
}

test "the moons of finished languages don't push the help under the panel" {
  tab = opened_with(finished())
  tab.resize(1024, 768)
  expect not tab.bounding_box("How to play").overlaps(tab.bounding_box(css(".panel")))
}

test "on a phone, a third meaning leaves room for Remove" {
  tab = open_tab("/")
  tab.resize(360, 740)
  open_word(tab, :nema)
  pick(tab, ["Another meaning", "Another meaning"])
  expect not tab.overflows_horizontally(css(".scroller"))
}

fn faults_of(tab: BrowserTab) -> List<Text> {
  var faults = List<Text>()
  regions = ["header", ".tree", ".caption", ".panel"]
  boxes = regions.map(region => tab.bounding_box(css(region)))
  for later in 0..regions.size {
    for earlier in 0..later {
      if boxes[later].overlaps(boxes[earlier]) {
        faults.push("{regions[later]} covers {regions[earlier]}")
      }
    }
  }

  for region in ["header", ".caption", ".leaves"] {
    whole = tab.bounding_box(css(region))
    parts = tab.bounding_boxes(css("{region} :is(button, h1, .says, dd, small)"))
    if not parts.all(part => is_within(part, whole)) { faults.push("{region} spills over") }
  }

  for scroller in ["html", ".words", ".scroller", ".lullaby"] {
    if tab.count(css(scroller)) > 0 and tab.overflows_horizontally(css(scroller)) {
      faults.push("{scroller} scrolls sideways")
    }
  }

  faults
}

// The moments at which the header, the caption and the notebook have the most in them.
type Crowding = all_finished | longest_answer | guest_turned_away | three_meanings | number_finished

test "in any window, no part of the page covers another or is cut off" {
  set_time_limit(2m)
  crowding = each(Crowding.all)
  tab = match crowding {
    :all_finished => opened_with(finished())
    :guest_turned_away => opened_with(played(verses_left: 5))
    :number_finished => opened_with(twenty_finished())
    else => open_tab("/")
  }

  tab.click("Ishka")
  match crowding {
    :all_finished => {}
    :number_finished => open_number(tab, "999")
    :longest_answer => pick(tab, ["Hal", "Wen"])
    :guest_turned_away => pick(tab, ["Bring her kuma", "Hana", "Sing the verse"])
    :three_meanings => pick(tab, ["Define mido", "Another meaning", "Another meaning"])
  }

  var faults = List<Text>()
  for (width, height) in windows {
    tab.resize(width, height)
    for fault in faults_of(tab) { faults.push("{width}×{height}: {fault}") }
  }

  expect faults == []
}

// The notebook tells the player that two pieces in one row mean "either".
test "in any window, each trait's pieces are below those of the trait before" {
  tab = open_tab("/")
  open_word(tab, :nema)
  for (width, height) in windows + [(1440, 900)] {
    tab.resize(width, height)
    rows = tab.bounding_boxes(css(".choices"))
    expect rows.size == Trait.all.size
    for i in 1..rows.size { expect rows[i].y >= rows[i - 1].y + rows[i - 1].height }
  }
}

test "in any window, every trait's pieces start at the same place" {
  tab = open_tab("/")
  open_word(tab, :nema)
  for (width, height) in windows + [(1366, 768), (390, 800)] {
    tab.resize(width, height)
    starts = tab.bounding_boxes(css(".piece:first-child")).map(piece => piece.x)
    expect starts == List.filled(Trait.all.size, starts[0])
  }
}

test "a laptop's short window shows every piece without scrolling" {
  tab = open_tab("/")
  tab.resize(1280, 600)
  open_word(tab, :nema)
  expect is_within(tab.bounding_box(css(".editor")), tab.bounding_box(css(".scroller")))
}

test "in any window, the five language buttons are apart, and each has room for its name" {
  set_time_limit(2m)
  tab = opened_in(320, 568, twenty_finished())
  expect tab.texts(css(".languages button")) == ["Nuli", "Sevani", "Torru", "Ishka", "No. 999"]

  // The header changes its layout near each of these widths too.
  for (width, height) in windows + [(757, 900), (821, 900), (1173, 700), (1244, 700)] {
    tab.resize(width, height)
    row = tab.bounding_box(css(".languages"))
    expect not tab.bounding_boxes(css("h1, .tools")).any(other => other.overlaps(row))
    expect not tab.overflows_horizontally(css("html"))
    buttons = tab.bounding_boxes(css(".languages button"))
    for i, button in buttons {
      expect is_within(button, row) and button.width >= 44.0 and button.height == buttons[0].height
      expect i == 0 or button.x >= buttons[i - 1].x + buttons[i - 1].width - 0.5
    }

    expect not tab.overflows_horizontally(css(".languages [aria-haspopup]"))
  }

  tab.resize(320, 568)
  for name in ["Nuli", "Sevani", "Torru", "Ishka"] {
    tab.click(css(".languages button", showing: name))
    expect language_shown(tab) == name
  }

  tab.click("More")
  expect tab.is_visible("Surprise me")
}

test "on the smallest phone, the keyboard brings each of twenty numbers into sight" {
  set_time_limit(2m)
  (width, height) = each((320, 568), (568, 320))
  window = BoundingBox { x: 0.0, y: 0.0, width: F64(width), height: F64(height) }
  tab = opened_in(width, height, twenty_finished())
  tab.press_in("No. 999", "enter")
  expect not tab.overflows_horizontally(css(".chooser"))
  numbers = tab.texts(css(".chooser li"))
  expect numbers.size == 20
  for name in ["Play", "Surprise me", "Close"].map(it => "{it}") + numbers {
    tab.press("tab")
    expect tab.is_focused(name)
      and is_within(tab.bounding_box(name), tab.bounding_box(css(".chooser")))
  }

  expect is_within(tab.bounding_box(css(".chooser")), window)
  for key in ["shift+tab", "enter"] { tab.press(key) }
  expect language_shown(tab) == "No. 998"
}

// In thousandths of an em, in the bold italic of the font that the tests' browser uses.
table letter_width(letter: u8) -> Int {
  'm'                      => 778
  'h' or 'n' or 'u'        => 556
  'e' or 'v' or 'y'        => 444
  'r' or 's' or 'z'        => 389
  'f' or 'i' or 'l' or 't' => 278
  else                     => 500
}

test "the widest invented words fit in the notebook, in any window" {
  set_time_limit(2m)
  widest = try invented_languages()
    .max_by(it => it.words().sum(word => word.spelling().bytes.sum(letter_width)))
  tab = opened_in(320, 568, nothing_sung(languages: [widest], last: widest))
  open_word(tab, widest.words()[6])
  for (width, height) in windows + [(361, 740), (432, 900)] {
    tab.resize(width, height)
    expect faults_of(tab) == []
  }
}
