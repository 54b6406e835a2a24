// Which part of the tree is in view, and who in it has the keyboard.
import page
import extra/zoomable/zoom { Zoom }
import ../rules/family { Person }
import ./layout { Direction }

// The whole tree is too small to read or tap on a phone, so there it starts zoomed in.
pub fn first_zoom() -> Zoom {
  Zoom.new(scale: if Window.matches_media("(max-width: 40rem)") { 1.9 } else { 1.0 })
}

// The tree is one stop for the Tab key, and the arrow keys move within it.
pub var cursor = Person.mira

pub fn note_focus(person: Person) { @cursor = person }

pub fn has_keyboard(person: Person) -> Bool {
  not Window.find("#person-{person.name}:focus-visible", "id").is_empty()
}

// On a narrow screen the panel is below the tree, so this scrolls too.
pub fn take_focus() {
  Window.focus("person-{@cursor.name}")
  Window.scroll_to("stage")
}

pub fn move_cursor(event: KeyEvent, direction: Direction) {
  // The frame would otherwise pan as well.
  event.stop_propagation()
  @cursor = layout.neighbor(@cursor, direction)
  Window.focus("person-{@cursor.name}")
}

fn holds_middle_of(frame: page.Rect, box: page.Rect) -> Bool {
  (x, y) = (box.x + box.width / 2.0, box.y + box.height / 2.0)
  frame.x <= x <= frame.x + frame.width and frame.y <= y <= frame.y + frame.height
}

// The middle that's nearest to `wanted` and leaves no gap, if this share of the picture is in view.
fn without_gap(wanted: F64, share: F64) -> F64 {
  margin = min(share, 1.0) / 2.0
  wanted.clamp(margin, 1.0 - margin)
}

// Pans to someone who's out of view, and otherwise leaves the tree where the player put it.
pub fn showing(current: Zoom, person: Person) -> Zoom {
  if current.scale == 1.0 { return current }
  (some(frame), some(picture), some(box)) = (
    page.rect(".tree"),
    page.rect("#picture"),
    page.rect("#person-{person.name}"),
  ) else return current
  if holds_middle_of(frame, box) { return current }

  at = layout.place(person)
  Zoom.new(
    scale: current.scale,
    x: without_gap(at.x / layout.width, frame.width / picture.width),
    y: without_gap(at.y / layout.height, frame.height / picture.height),
  )
}
