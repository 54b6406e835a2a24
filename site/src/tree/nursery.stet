// What fills up as the verses are sung: the mobile above the tree, and the rug by the cradle.
import icons { Icon }
import random
import ../game
import ../rules/family { Person, baby }
import ../rules/guests { is_invited }
import ../rules/verses { Verse, lullaby }
import ../scene
import ../wording { gift, hue }
import ./layout { Point }
import ./portrait { Portrait }

const stars = scatter_stars()

fn scatter_stars() -> List<Point> {
  var rng = random.new(7)
  List.filled_by(46, _ => Point { x: F64(rng.below(1060)), y: F64(rng.below(170)) })
}

pub view Sky() {
  <g aria-hidden="true">
    for i, star in stars key i {
      <circle
        class="star"
        cx={star.x}
        cy={star.y}
        r={0.7 + F64(i % 3) * 0.45}
        style.animation-delay="{-370 * i}ms"
      />
    }
  </g>
}

// Each verse hangs its gift from the moon.
pub view Mobile() {
  live verses = lullaby(game.language)

  <g transform="translate({layout.width / 2.0} 0)" aria-hidden="true">
    <g class="mobile">
      <path class="string" d="M -168 82 Q 0 42 168 82 M 0 48 V 62"/>
      <path class="moon" d="M 2 13 a 19 19 0 1 0 16 25 a 16 16 0 0 1 -16 -25 Z"/>
      for i, verse in @verses key verse {
        <Charm
          verse={verse}
          across={2.0 * F64(i) / F64(@verses.size - 1) - 1.0}
          drop={if i % 2 == 0 { 40.0 } else { 62.0 }}
        />
      }
    </g>
  </g>
}

// `across` goes from -1 at the left end of the mobile's bow to 1 at the right.
view Charm(verse: Verse, across: F64, drop: F64) {
  <g transform="translate({168.0 * across} {62.0 + 20.0 * across * across})">
    <g class="charm" class.lit={game.notebook.sung.has(verse)} data-hue={hue(verse.word())}>
      <path class="string" d="M 0 0 V {drop - 19.0}"/>
      <circle cy={drop} r="19"/>
      <Icon name={gift(verse)} x="-11" y={drop - 11.0} width="22" height="22"/>
    </g>
  </g>
}

pub view Rug() {
  live cradle = layout.place(baby)

  <g aria-hidden="true">
    <radialGradient id="glow">
      <stop stop-color="#ffd98a" stop-opacity="0.55"/>
      <stop offset="1" stop-color="#ffd98a" stop-opacity="0"/>
    </radialGradient>
    <circle
      class="glow"
      cx={@cradle.x}
      cy={@cradle.y}
      r="125"
      fill="url(#glow)"
      opacity={0.35 + F64(game.arrivals.size) / 70.0}
    />
    <ellipse class="rug" cx={@cradle.x} cy="644" rx="310" ry="68"/>
    <ellipse class="braid" cx={@cradle.x} cy="644" rx="298" ry="59"/>
    if game.arrivals.is_empty() {
      <text class="vacant" x={@cradle.x} y="650">"Nobody has come to the cradle yet."</text>
    }
  </g>
}

pub view Guests() {
  <g aria-hidden="true">
    for number, person in game.arrivals key person { <Guest person={person} number={number}/> }
  </g>
}

view Guest(person: Person, number: Int) {
  live home = layout.place(person)
  live seat = layout.rug_seat(number)

  <g
    class="guest"
    class.walking={scene.singing is some(verse) and is_invited(verse, person)}
    data-person={person.name}
    data-hue={game.known_term(family.Pair { speaker: baby, other: person }).map(hue)}
    style.--home="{@home.x}px {@home.y}px"
    style.translate="{@seat.x}px {@seat.y}px"
    style.animation-duration="{1400 + 170 * (number % 9)}ms"
  >
    <Portrait person={person}/>
  </g>
}
