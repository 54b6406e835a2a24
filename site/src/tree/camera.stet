// Which part of the tree is in view, and who in it has the keyboard.
import page
import extra/zoomable/zoom { Zoom }
import ../rules/family { Person }
import ../widths
import ./layout { Direction }

// The whole tree is too small to read or tap on a phone, so there it starts zoomed in.
pub fn first_zoom() -> Zoom {
  Zoom.new(scale: if widths.is_phone() { 1.9 } else { 1.0 })
}

// The tree is one stop for the Tab key, and the arrow keys move within it.
pub var cursor = Person.mira

// How many times the cursor has been called for. The tree brings it into sight each time.
pub var calls = 0

pub fn show_cursor() { @calls += 1 }

pub fn note_focus(person: Person) {
  @cursor = person

  // A press gives the focus too, and a pan would take the person from under the pointer.
  if has_keyboard(person) { show_cursor() }
}

fn has_keyboard(person: Person) -> Bool {
  not Window.find("#person-{person.name}:focus-visible", "id").is_empty()
}

// On a narrow screen the panel is below the tree, so this scrolls too.
pub fn take_focus() {
  Window.focus("person-{@cursor.name}")
  Window.scroll_to("stage")
  show_cursor()
}

pub fn move_cursor(event: KeyEvent, direction: Direction) {
  // The frame would otherwise pan as well.
  event.stop_propagation()
  @cursor = layout.neighbor(@cursor, direction)
  Window.focus("person-{@cursor.name}")
  show_cursor()
}

// A place in the picture, from 0 to 1 each way, as a Zoom's middle is. The picture has the frame's
// shape, so it's wider or taller than the layout that's drawn in it.
data Spot { x: F64, y: F64 }

// The spot that's this share of the way across and down an element, even in the middle of a pan.
fn spot_in(selector: Str, share: F64) -> Spot? {
  (picture, box) = (try page.rect("#picture"), try page.rect(selector))
  Spot {
    x: (box.x + share * box.width - picture.x) / picture.width,
    y: (box.y + share * box.height - picture.y) / picture.height,
  }
}

fn middle_of(person: Person) -> Spot? { spot_in("#person-{person.name}", 0.5) }

// Opposite corners of the person's face, and of their name.
fn corners_of(person: Person) -> List<Spot> {
  [":is(.backdrop, .cradle)", ".name"].flat_map(
    part => [0.0, 1.0].filter_map(share => spot_in("#person-{person.name} {part}", share))
  )
}

// Where a spot is drawn at this zoom, from 0 to 1 if it's in the frame.
fn Spot.in_frame(self, zoom: Zoom) -> Spot {
  Spot { x: 0.5 + (@x - zoom.x) * zoom.scale, y: 0.5 + (@y - zoom.y) * zoom.scale }
}

// Pans to the person if any of the spots is out of view, and otherwise leaves the tree where the
// player put it.
fn panned(current: Zoom, person: Person, spots: [Spot]) -> Zoom {
  drawn = spots.map(spot => spot.in_frame(current))
  if drawn.all(at => 0.0 <= at.x <= 1.0 and 0.0 <= at.y <= 1.0) { return current }
  middle = middle_of(person) else return current

  // A middle that's any nearer to the edge would leave a gap.
  margin = 0.5 / current.scale
  Zoom.new(
    scale: current.scale,
    x: middle.x.clamp(margin, 1.0 - margin),
    y: middle.y.clamp(margin, 1.0 - margin),
  )
}

// Someone who's asked about may have just been clicked, so it's enough that most of them shows.
pub fn showing_most_of(current: Zoom, person: Person) -> Zoom {
  if current.scale == 1.0 { return current }
  panned(current, person, [middle_of(person) else return current])
}

pub fn showing_cursor(current: Zoom) -> Zoom { panned(current, @cursor, corners_of(@cursor)) }

// Scrolls the page back to the tree, if the cursor is outside the window at this zoom.
pub fn scroll_to_cursor(zoom: Zoom) {
  frame = page.rect("#tree") else return
  tops = corners_of(@cursor).map(spot => frame.y + spot.in_frame(zoom).y * frame.height)
  if not tops.all(y => 0.0 <= y <= F64(Window.size().1)) { Window.scroll_into_view("tree") }
}
