// Which part of the tree is in view, and who in it has the keyboard.
import page
import extra/zoomable/zoom { Zoom }
import ../rules/family { Person }
import ./layout { Direction }

// The whole tree is too small to read or tap on a phone, so there it starts zoomed in.
pub fn first_zoom() -> Zoom {
  Zoom.new(scale: if Window.matches_media("(max-width: 40rem)") { 1.9 } else { 1.0 })
}

// The tree is one stop for the Tab key, and the arrow keys move within it.
pub var cursor = Person.mira

pub fn note_focus(person: Person) { @cursor = person }

pub fn move_cursor(event: KeyEvent, direction: Direction) {
  // The frame would otherwise pan as well.
  event.stop_propagation()
  @cursor = layout.neighbor(@cursor, direction)
  Window.focus("person-{@cursor.name}")
}

fn is_in_view(person: Person) -> Bool {
  frame = page.rect(".tree") else return true
  box = page.rect("#person-{person.name}") else return true
  (x, y) = (box.x + box.width / 2.0, box.y + box.height / 2.0)
  frame.x <= x <= frame.x + frame.width and frame.y <= y <= frame.y + frame.height
}

// Pans to someone who's out of view, and otherwise leaves the tree where the player put it.
pub fn showing(current: Zoom, person: Person) -> Zoom {
  if current.scale == 1.0 or is_in_view(person) { return current }
  at = layout.place(person)
  Zoom.new(scale: current.scale, x: at.x / layout.width, y: at.y / layout.height)
}
