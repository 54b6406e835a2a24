// The page in windows of different sizes.
import test_tabs { BrowserTab, css, open_tab }
import ./player { open_word, pick }
import ./rules/definition { Trait }
import ./saves { opened_with, played }
import ./sight { is_within, windows }

with test_tabs

test "on a phone that's held sideways, the panel doesn't cover the answer" {
  tab = open_tab("/")
  tab.resize(844, 390)
  for name in ["Otto", "Teo"] { tab.press_in(name, "enter") }
  expect not tab.bounding_box(css(".traits")).overlaps(tab.bounding_box(css(".panel")))
}

test "the moons of finished languages don't push the help under the panel" {
  tab = opened_with(played(0))
  tab.resize(1024, 768)
  expect not tab.bounding_box("How to play").overlaps(tab.bounding_box(css(".panel")))
}

test "on a phone, a third meaning leaves room for Remove" {
  tab = open_tab("/")
  tab.resize(360, 740)
  open_word(tab, :nema)
  pick(tab, ["Another meaning", "Another meaning"])
  expect not tab.overflows_horizontally(css(".scroller"))
}

test "female and older, which must both hold, aren't drawn in one row" {
  tab = open_tab("/")
  tab.resize(1440, 900)
  open_word(tab, :nema)
  expect tab.bounding_box("female").y != tab.bounding_box("older").y
}

fn faults_of(tab: BrowserTab) -> List<Text> {
  var faults = List<Text>()
  regions = ["header", ".tree", ".caption", ".panel"]
  boxes = regions.map(region => tab.bounding_box(css(region)))
  for later in 0..regions.size {
    for earlier in 0..later {
      if boxes[later].overlaps(boxes[earlier]) {
        faults.push("{regions[later]} covers {regions[earlier]}")
      }
    }
  }

  for region in ["header", ".caption", ".leaves"] {
    whole = tab.bounding_box(css(region))
    parts = tab.bounding_boxes(css("{region} :is(button, h1, .says, dd, small)"))
    if not parts.all(part => is_within(part, whole)) { faults.push("{region} spills over") }
  }

  for scroller in ["html", ".words", ".scroller", ".lullaby"] {
    if tab.count(css(scroller)) > 0 and tab.overflows_horizontally(css(scroller)) {
      faults.push("{scroller} scrolls sideways")
    }
  }

  faults
}

// The moments at which the header, the caption and the notebook have the most in them.
type Crowding = all_finished | longest_answer | guest_turned_away | three_meanings

test "in any window, no part of the page covers another or is cut off" {
  set_time_limit(2m)
  crowding = each(Crowding.all)
  tab = match crowding {
    :all_finished => opened_with(played(0))
    :guest_turned_away => opened_with(played(5))
    else => open_tab("/")
  }

  tab.click("Ishka")
  match crowding {
    :all_finished => {}
    :longest_answer => pick(tab, ["Hal", "Wen"])
    :guest_turned_away => pick(tab, ["Bring her kuma", "Hana", "Sing the verse"])
    :three_meanings => pick(tab, ["Define mido", "Another meaning", "Another meaning"])
  }

  var faults = List<Text>()
  for (width, height) in windows {
    tab.resize(width, height)
    for fault in faults_of(tab) { faults.push("{width}×{height}: {fault}") }
  }

  expect faults == []
}

// The notebook tells the player that two pieces in one row mean "either".
test "in any window, each trait's pieces are below those of the trait before" {
  tab = open_tab("/")
  open_word(tab, :nema)
  for (width, height) in windows {
    tab.resize(width, height)
    rows = tab.bounding_boxes(css(".choices"))
    expect rows.size == Trait.all.size
    for i in 1..rows.size { expect rows[i].y >= rows[i - 1].y + rows[i - 1].height }
  }
}

test "in any window, every trait's pieces start at the same place" {
  tab = open_tab("/")
  open_word(tab, :nema)
  for (width, height) in windows {
    tab.resize(width, height)
    starts = tab.bounding_boxes(css(".piece:first-child")).map(piece => piece.x)
    expect starts == List.filled(Trait.all.size, starts[0])
  }
}

test "a laptop's short window shows every piece without scrolling" {
  tab = open_tab("/")
  tab.resize(1280, 600)
  open_word(tab, :nema)
  expect is_within(tab.bounding_box(css(".editor")), tab.bounding_box(css(".scroller")))
}

test "the Age row starts where the others do" {
  (width, height) = each((1366, 768), (390, 800))
  tab = open_tab("/")
  tab.resize(width, height)
  open_word(tab, :nema)
  for piece in ["direct line", "mother’s", "female", "older", "same sex"] {
    expect tab.bounding_box(piece).x == tab.bounding_box("2+ above").x
  }
}
