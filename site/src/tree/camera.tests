import test_tabs { BrowserTab, css, open_blank_tab, open_tab, wait }
import ../player { headline }
import ../saves { nearly_finished, opened_with }
import ./layout { reading_order }

with test_tabs

fn zoom_in(tab: BrowserTab, times: Int) {
  for _ in 0..times { tab.click("Zoom in") }
  wait(1s)
}

fn is_in_view(tab: BrowserTab, target: Str) -> Bool {
  tab.bounding_box(target).overlaps(tab.bounding_box(css(".tree")))
}

test "on a phone, a tap picks someone who's half out of view" {
  tab = open_blank_tab()
  tab.add_touch_screen()
  tab.resize(390, 800)
  tab.visit("/")
  sana = tab.bounding_box("Sana")
  expect sana.x < -sana.width / 2.0
  tab.finger_down("Sana", sana.width - 4.0, 20.0)
  tab.finger_up()
  expect headline(tab) == "What does Sana call…"
}

test "tabbing into a zoomed tree shows who has the keyboard" {
  tab = open_tab("/")
  zoom_in(tab, 2)
  tab.focus(css(".zoomable-frame"))
  for _ in 0..12 { tab.press("up") }
  wait(1s)
  expect not is_in_view(tab, "Mira")
  tab.press("tab")
  wait(1s)
  expect tab.is_focused("Mira") and is_in_view(tab, "Mira")
}

test "a press picks anyone whom the frame cuts, and the tree stays still under it" {
  set_time_limit(2m)
  tab = open_tab("/")
  zoom_in(tab, each(1, 2))
  frame = tab.bounding_box(css(".tree"))
  picture = tab.bounding_box(css("#picture"))
  var pressed = 0
  for i, box in tab.bounding_boxes(css(".reach")) {
    (left, right) = (max(box.x, frame.x), min(box.x + box.width, frame.x + frame.width))
    (top, foot) = (max(box.y, frame.y), min(box.y + box.height, frame.y + frame.height))
    (width, height) = (right - left, foot - top)
    if min(width, height) < 8.0 or width * height > 0.9 * box.width * box.height { continue }

    tab.point_at(css(".tree"), left + width / 2.0 - frame.x, top + height / 2.0 - frame.y)
    tab.pointer_down()
    wait(300ms)
    expect tab.bounding_box(css("#picture")) == picture
    tab.pointer_up()
    expect tab.texts(css(".relative[aria-pressed=true] .name")) == [reading_order[i].label]
    tab.press("escape")
    pressed += 1
  }

  expect pressed >= 2
}

type Entrance = tab_forward | tab_back | bring_guests

test "however the keyboard comes to someone, and wherever the tree was, they're in view" {
  set_time_limit(2m)
  tab = opened_with(nearly_finished())
  zoom_in(tab, 2)
  for entrance in Entrance.all {
    for (away, onward) in [("up", "down"), ("left", "right"), ("right", "up")] {
      tab.focus(css(".zoomable-frame"))
      for _ in 0..12 { tab.press(away) }
      match entrance {
        :tab_forward => tab.press("tab")
        :tab_back => tab.press_in("Zoom in", "shift+tab")
        :bring_guests => tab.press_in("Bring her lulo", "enter")
      }

      wait(1s)
      expect is_in_view(tab, css(".relative:focus"))
      tab.press(onward)
      wait(1s)
      expect is_in_view(tab, css(".relative:focus"))
      tab.press("escape")
    }
  }
}
