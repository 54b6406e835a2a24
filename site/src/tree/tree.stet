// The family tree, drawn against the night sky.
import extra/zoomable { Zoomable }
import extra/zoomable/zoom { Zoom }
import ../game
import ../rules/family { Pair, Person, households }
import ../scene
import ../wording { hue }
import ./camera
import ./layout
import ./nursery { Guests, Mobile, Rug, Sky }
import ./portrait { PortraitClips }
import ./relative { Relative }

pub view FamilyTree() {
  var zoom = camera.first_zoom()
  var zoom_at_press: Zoom? = none

  task follow_question {
    restart on scene.examined

    if scene.examined is some(pair) { @zoom = camera.showing_most_of(@zoom, pair.other) }
  }

  task follow_cursor {
    run while camera.calls > 0
    restart on camera.calls

    // Moving the focus may scroll the page, so that comes first.
    await next_draw()
    @zoom = camera.showing_cursor(@zoom)
    camera.scroll_to_cursor(@zoom)
  }

  <Zoomable label="The family tree" id="tree" class="tree" zoom={edit @zoom} fills most={4.0}>
    <svg
      id="picture"
      width={2.0 * layout.width}
      height={2.0 * layout.height}
      viewBox="0 0 {layout.width} {layout.height}"
      role="group"
      aria-label="The family"
    >
      <defs><PortraitClips/></defs>
      <Sky/>
      <Rows/>
      <Mobile/>
      <Rug/>
      for home in households key home.mother {
        <path class="branches" d={layout.branches(home)}/>
        <circle class="knot" cx={layout.knot(home).x} cy={layout.knot(home).y} r="3.5"/>
      }
      if scene.examined is some(pair) {
        <path class="thread" key={pair} d={layout.thread(pair)} pathLength="1"/>
      }
      // The frame zooms at any double click, but two clicks on a person are just a change of mind.
      <g
        role="presentation"
        on.pointerdown={@zoom_at_press = @zoom}
        on.click={@zoom = @zoom_at_press.take() else @zoom}
      >
        for person in layout.reading_order {
          <Relative person={person}/>
        }
      </g>
      <Guests/>
      if scene.asked is some(pair) { <Bubble key={pair} pair={pair}/> }
    </svg>
  </Zoomable>
}

// A faint band behind each generation, which is brighter for the speaker's.
view Rows() {
  live speaker_y = scene.viewpoint.map(person => layout.place(person).y)

  for row in 0..layout.row_count {
    y = layout.row_y(row)
    <rect
      class="band"
      class.own={@speaker_y == y}
      x="6"
      y={y - 36.0}
      width={layout.width - 12.0}
      height="108"
      rx="22"
    />
  }
}

view Bubble(pair: Pair) {
  live at = layout.place(pair.speaker)
  live word = game.known_term(pair)

  <g transform="translate({@at.x} {@at.y - 30.0})" aria-hidden="true">
    <g class="bubble" data-hue={@word.map(hue)}>
      <path d="M 0 2 L -7 -6 H -24 a 15 15 0 0 1 0 -30 H 24 a 15 15 0 0 1 0 30 H 7 Z"/>
      <text y="-14">{@word?.spelling() else "z z z"}</text>
    </g>
  </g>
}
