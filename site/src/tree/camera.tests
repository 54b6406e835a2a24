import test_tabs { BrowserTab, css, open_blank_tab, open_tab, wait }
import ../player { headline, pick }
import ../saves { nearly_finished, opened_with }

with test_tabs

fn zoom_in(tab: BrowserTab, times: Int) {
  for _ in 0..times { tab.click("Zoom in") }
  wait(1s)
}

fn is_in_view(tab: BrowserTab, target: Str) -> Bool {
  tab.bounding_box(target).overlaps(tab.bounding_box(css(".tree")))
}

test "on a phone, a tap picks someone who's half out of view" {
  tab = open_blank_tab()
  tab.add_touch_screen()
  tab.resize(390, 800)
  tab.visit("/")
  sana = tab.bounding_box("Sana")
  expect sana.x < -sana.width / 2.0
  tab.finger_down("Sana", sana.width - 4.0, 20.0)
  tab.finger_up()
  expect headline(tab) == "What does Sana call…"
}

test "tabbing into a zoomed tree shows who has the keyboard" {
  tab = open_tab("/")
  zoom_in(tab, 2)
  tab.focus(css(".zoomable-frame"))
  for _ in 0..12 { tab.press("up") }
  wait(1s)
  expect not is_in_view(tab, "Mira")
  tab.press("tab")
  wait(1s)
  expect tab.is_focused("Mira") and is_in_view(tab, "Mira")
}
