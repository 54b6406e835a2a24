// One person in the tree, who is also the button that picks them.
import ../game
import ../panel/desk
import ../rules/family { Person, baby, pair_of }
import ../rules/language { Word }
import ../scene
import ../wording { hue }
import ./camera
import ./layout
import ./portrait { Cradle, Frame, Portrait }

pub view Relative(person: Person) {
  live at = layout.place(person)
  live pair = if scene.viewpoint is some(speaker) { pair_of(speaker, person) } else { none }
  live word = if scene.callers.has(person) {
    scene.looking?.word
  } else if @pair is some(pair) {
    game.known_term(pair)
  } else {
    none
  }

  live is_picked = scene.speaker == person
    or scene.asked?.other == person
    or scene.looking?.other == person
    or scene.brought.has(person)
  live is_barred = scene.gathering is not none and not scene.can_be_brought(person)

  fn pick_by_key() {
    scene.pick(person)
    camera.show_cursor()
  }

  <g
    class="relative"
    class.brought={scene.brought.has(person)}
    class.previewed={@pair is some(pair) and desk.is_previewed(pair)}
    id="person-{person.name}"
    role="button"
    tabindex={if camera.cursor == person { 0 } else { -1 }}
    aria-label={person.label}
    aria-description={describe(person, @word, scene.looking?.other)}
    aria-pressed={@is_picked}
    aria-disabled={@is_barred}
    data-hue={@word.map(hue)}
    transform="translate({@at.x} {@at.y})"
    on.click={scene.pick(person)}
    on.keydown.enter={pick_by_key()}
    on.keydown.space.prevent={pick_by_key()}
    on.keydown.left.prevent={camera.move_cursor(event, :left)}
    on.keydown.right.prevent={camera.move_cursor(event, :right)}
    on.keydown.up.prevent={camera.move_cursor(event, :up)}
    on.keydown.down.prevent={camera.move_cursor(event, :down)}
    on.focus={camera.note_focus(person)}
  >
    <rect class="reach" x="-32" y="-32" width="64" height="100" rx="12"/>
    if person == baby { <Baby/> } else { <Face person={person}/> }
    <g class="label" transform="translate(0 {if person == baby { 48 } else { 43 }})">
      <text class="name">{person.label}</text>
      if @word is some(word) { <Tag key={word} word={word}/> }
    </g>
  </g>
}

// A tag is what the person is called, unless the tree has been turned round toward someone.
fn describe(person: Person, word: Word?, toward: Person?) -> Text {
  about = "{person.sex.name}, aged {person.age}"
  term = word else return about
  verb = if toward is some(other) { "calls {other.label}" } else { "called" }
  "{about}, {verb} {term.spelling()}"
}

view Baby() {
  <ellipse class="ring" cy="-1" rx="44" ry="35"/>
  <g class.rocking={scene.singing is not none}><Cradle/></g>
}

view Face(person: Person) {
  <Frame sex={person.sex} radius={27.0} class="ring"/>
  <Frame sex={person.sex} class="backing"/>
  <Portrait person={person}/>
  <circle class="age-badge" cx="19" cy="17" r="10"/>
  <text class="age" x="19" y="21">"{person.age}"</text>
}

view Tag(word: Word) {
  <g class="tag">
    <rect x="-27" y="5" width="54" height="21" rx="10.5"/>
    <text y="20.5">{word.spelling()}</text>
  </g>
}
