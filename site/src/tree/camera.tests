import random
import test_tabs { BoundingBox, BrowserTab, css, open_tab, wait }
import ../test_helpers/player { open_word, pick }
import ../test_helpers/saves { nearly_finished, nothing_sung, opened_in, opened_with }
import ../test_helpers/shown { headline, text_of, who_is_brought, who_is_picked }
import ../test_helpers/sight { is_within }
import ./layout { reading_order }

with test_tabs

fn zoom_in(tab: BrowserTab, times: Int) {
  for _ in 0..times { tab.click("Zoom in") }
  wait(1s)
}

fn is_in_view(tab: BrowserTab, target: Str) -> Bool {
  tab.bounding_box(target).overlaps(tab.bounding_box(css(".tree")))
}

test "on a phone, a tap picks someone who's half out of view" {
  tab = opened_in(390, 800, pointer: :finger)
  sana = tab.bounding_box("Sana")
  expect sana.x < -sana.width / 2.0
  tab.finger_down("Sana", sana.width - 4.0, 20.0)
  tab.finger_up()
  expect headline(tab) == "What does Sana call…"
}

test "tabbing into a zoomed tree shows who has the keyboard" {
  tab = open_tab("/")
  zoom_in(tab, 2)
  tab.focus(css(".zoomable-frame"))
  for _ in 0..12 { tab.press("up") }
  wait(1s)
  expect not is_in_view(tab, "Mira")
  tab.press("tab")
  wait(1s)
  expect tab.is_focused("Mira") and is_in_view(tab, "Mira")
}

test "a press picks anyone whom the frame cuts, and the tree stays still under it" {
  set_time_limit(2m)
  tab = open_tab("/")
  zoom_in(tab, each(1, 2))
  frame = tab.bounding_box(css(".tree"))
  picture = tab.bounding_box(css("#picture"))
  var pressed = 0
  for i, box in tab.bounding_boxes(css(".reach")) {
    (left, right) = (max(box.x, frame.x), min(box.x + box.width, frame.x + frame.width))
    (top, foot) = (max(box.y, frame.y), min(box.y + box.height, frame.y + frame.height))
    (width, height) = (right - left, foot - top)
    if min(width, height) < 8.0 or width * height > 0.9 * box.width * box.height { continue }

    tab.point_at(css(".tree"), left + width / 2.0 - frame.x, top + height / 2.0 - frame.y)
    tab.pointer_down()
    wait(300ms)
    expect tab.bounding_box(css("#picture")) == picture
    tab.pointer_up()
    expect who_is_picked(tab) == [reading_order[i].label]
    tab.press("escape")
    pressed += 1
  }

  expect pressed >= 2
}

type Entrance = tab_forward | tab_back | bring_guests

test "however the keyboard comes to someone, and wherever the tree was, they're in view" {
  set_time_limit(2m)
  tab = opened_with(nearly_finished())
  zoom_in(tab, 2)
  for entrance in Entrance.all {
    for (away, onward) in [("up", "down"), ("left", "right"), ("right", "up")] {
      tab.focus(css(".zoomable-frame"))
      for _ in 0..12 { tab.press(away) }
      match entrance {
        :tab_forward => tab.press("tab")
        :tab_back => tab.press_in("Zoom in", "shift+tab")
        :bring_guests => tab.press_in("Bring her lulo", "enter")
      }

      wait(1s)
      expect is_in_view(tab, css(".relative:focus"))
      tab.press(onward)
      wait(1s)
      expect is_in_view(tab, css(".relative:focus"))
      tab.press("escape")
    }
  }
}

// The face and the name of whoever has the keyboard.
fn looks(tab: BrowserTab) -> List<BoundingBox> {
  tab.bounding_boxes(css(".relative:focus :is(.backdrop, .cradle, .name)"))
}

fn is_in_frame(tab: BrowserTab) -> Bool {
  frame = tab.bounding_box(css(".tree"))
  looks(tab).all(part => is_within(part, frame))
}

test "a click on Bring her shows who has the keyboard, and so does Enter after a drag" {
  tab = opened_in(1366, 768, nothing_sung())
  zoom_in(tab, 2)
  tab.focus(css(".zoomable-frame"))
  for _ in 0..12 { tab.press("up") }
  width = tab.bounding_box(css("#picture")).width
  tab.click("Bring her dalo")
  expect tab.is_focused("Mira") and is_in_frame(tab)
  expect (tab.bounding_box(css("#picture")).width - width).abs() < 0.5

  tab.point_at("Mira", 50.0, 50.0)
  tab.pointer_down()
  tab.point_at(css(".panel"), 300.0, 300.0)
  tab.pointer_up()
  wait(2s)
  expect tab.is_focused("Mira") and not is_in_view(tab, "Mira")
  tab.press("enter")
  expect who_is_brought(tab) == ["Mira"] and is_in_frame(tab)
}

test "on a phone, the arrow keys don't stop on Fia with her name cut off" {
  tab = opened_in(390, 800, nothing_sung())
  tab.press_in("Bring her dalo", "enter")
  for _ in 0..7 { tab.press("left") }
  for _ in 0..2 { tab.press("down") }
  expect tab.is_focused("Fia") and is_in_frame(tab)
}

const reaching_keys: List<Str> = ["left", "right", "up", "down", "enter", "space"]

type Reach = key(Str) | tab_in | click_bring | press_bring

fn carry_out(tab: BrowserTab, reach: Reach) {
  match reach {
    :key(key) => tab.press(key)
    :tab_in => tab.press_in("Zoom in", "shift+tab")
    :click_bring | :press_bring => {
      tab.click("Not now")
      if reach == :click_bring {
        tab.click("Bring her dalo")
      } else {
        tab.press_in("Bring her dalo", "enter")
      }
    }
  }
}

// Where the picture is in its frame, to the pixel, and how wide it is.
fn placing(tab: BrowserTab) -> (F64, F64, F64) {
  (frame, picture) = (tab.bounding_box(css(".tree")), tab.bounding_box(css("#picture")))
  ((picture.x - frame.x).round(), (picture.y - frame.y).round(), picture.width.round())
}

// Those whose face and name are both inside the box, with a pixel to spare.
fn all_within(tab: BrowserTab, box: BoundingBox) -> List<Text> {
  (x, y, width, height) = (box.x + 1.5, box.y + 1.5, box.width - 3.0, box.height - 3.0)
  parts = tab.bounding_boxes(css(".relative :is(.backdrop, .cradle, .name)"))
  var names = List<Text>()
  for i, person in reading_order {
    if parts[2 * i..2 * i + 2].all(part => is_within(part, BoundingBox { x, y, width, height })) {
      names.push(person.label)
    }
  }

  names
}

test "wherever the tree and the page were, whoever is reached is in sight, by a pan only if need be" {
  set_time_limit(3m)
  (width, height, zooms) = each((1366, 768, 2), (390, 800, 0), (844, 390, 2), (700, 500, 0))
  window = BoundingBox { x: 0.0, y: 0.0, width: F64(width), height: F64(height) }
  tab = opened_in(width, height, nothing_sung())
  tab.set_frame_rate(10)
  zoom_in(tab, zooms)
  tab.click("Bring her dalo")

  var rng = random.new(u64(width)), reaches = List<Reach>()
  for _ in 0..4 { reaches.extend(reaching_keys.map(key => Reach.key(key))) }
  for _ in 0..2 { reaches.extend([:tab_in, :click_bring, :press_bring]) }
  rng.shuffle(edit reaches)
  for reach in reaches {
    // A drag that starts on someone leaves the keyboard with them.
    tab.hover(css(".relative:focus"))
    frame = tab.bounding_box(css(".tree"))
    tab.pointer_down()
    (x, y) = (window.width * rng.float(), window.height * rng.float())
    tab.point_at(css(".tree"), x - frame.x, y - frame.y)
    tab.pointer_up()
    if rng.below(3) == 0 {
      tab.scroll_by(css(".caption"), 0.0, F64(rng.below(800) - 200))
    }

    wait(2s)
    (before, framed) = (placing(tab), all_within(tab, tab.bounding_box(css(".tree"))))

    carry_out(tab, reach)
    expect is_in_frame(tab) and looks(tab).all(part => is_within(part, window))
    expect placing(tab).2 == before.2
    if framed.has(text_of(tab, ".relative:focus .name")) { expect placing(tab) == before }
  }
}

test "a double click zooms in on the sky, but not on a person" {
  tab = open_tab("/")
  tab.double_click("Joss")
  expect tab.is_disabled("Zoom out")
  wait(1s)
  tab.double_click(css(".band:first-of-type"))
  expect tab.is_enabled("Zoom out")
}

test "the arrow keys move through the tree, and stop at its edges" {
  tab = open_tab("/")
  tab.focus("Mira")
  for key in ["left", "left", "down", "enter"] { tab.press(key) }
  expect headline(tab) == "What does Tess call…"
  for key in ["up", "up", "up", "up", "right", "enter"] { tab.press(key) }
  expect headline(tab) == "Tess calls Yeva umbo"
  expect tab.count(css(".relative[tabindex='0']")) == 1
}

test "a zoomed tree pans to whoever is asked about" {
  tab = open_tab("/")
  pick(tab, ["Zoom in", "Zoom in"])
  wait(1s)
  expect not tab.bounding_box("Oda").overlaps(tab.bounding_box(css(".tree")))
  open_word(tab, :nema)
  tab.click("An example")
  wait(1s)
  expect headline(tab) == "Runa calls Oda nema"
  expect tab.bounding_box("Oda").overlaps(tab.bounding_box(css(".tree")))
}
