// The family tree, drawn against the night sky.
import extra/zoomable { Zoomable }
import ../rules/family { Person, baby, households }
import ./layout
import ./portrait { Cradle, Portrait, PortraitClips }

pub view FamilyTree() {
  <Zoomable label="The family tree" class="tree" fills most={4.0}>
    <svg viewBox="0 0 {layout.width} {layout.height}" role="group" aria-label="The family">
      <defs><PortraitClips/></defs>
      for home in households key home.mother {
        <path class="branches" d={layout.branches(home)}/>
        <circle class="knot" cx={layout.knot(home).x} cy={layout.knot(home).y} r="3.5"/>
      }
      for person in layout.reading_order { <Relative person={person}/> }
    </svg>
  </Zoomable>
}

view Relative(person: Person) {
  live at = layout.place(person)

  <g class="relative" id="person-{person.name}" transform="translate({@at.x} {@at.y})">
    if person == baby { <Cradle/> } else { <Portrait person={person}/> }
    <text class="name" y="41">{person.label}</text>
    if person != baby {
      <circle class="age-badge" cx="19" cy="17" r="10"/>
      <text class="age" x="19" y="21">"{person.age}"</text>
    }
  </g>
}
