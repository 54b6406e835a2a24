// A small portrait of one person, centered on the origin. As in an anthropologist's chart, women
// are framed in circles and men in squares.
import ../rules/family { Person, Sex, birth_home }

const skin_tones: List<Literal> = ["#f7d7bd", "#eec19c", "#dba579", "#c08657", "#9c6740", "#7d4e31"]
const hair_colors: List<Literal> = ["#2a1d1c", "#5b3421", "#8f4524", "#33262e", "#b47a35"]

const clothes: List<Literal> = [
  "#5573a8", "#a85f55", "#4f8a78", "#8a67a3", "#b78a3e", "#58637d", "#b0607f",
]

// `behind` is drawn before the head, and `fringe` after it.
data Hair { behind: Str, fringe: Str }

const parted = "M -11.5 -1 Q -13 -16 0 -16 Q 13 -16 11.5 -1 Q 6 -5 0 -11 Q -6 -5 -11.5 -1 Z"
const bangs = "M -11.5 -1 Q -13 -16 0 -16 Q 13 -16 11.5 -1 L 9 -7 Q 0 -5.5 -9 -7 Z"
const swept = "M -11.5 -2 Q -13 -16 0 -16 Q 13 -16 11.5 -2 Q 9 -7 6 -10 Q -2 -5 -11.5 -2 Z"

const womens_hair: List<Hair> = [
  Hair { behind: "M -13 -4 Q -13 -17 0 -17 Q 13 -17 13 -4 L 15 19 H -15 Z", fringe: parted },
  Hair {
    behind: "M -6 -16 a 6 5.5 0 1 1 12 0 Z M -13 4 Q -15 -16 0 -16 Q 15 -16 13 4 Z",
    fringe: parted,
  },
  Hair { behind: "M -14 10 Q -17 -17 0 -17 Q 17 -17 14 10 Z", fringe: bangs },
  Hair {
    behind: "M -10 13 Q -21 9 -15 0 Q -19 -9 -10 -14 Q 0 -22 10 -14 Q 19 -9 15 0 Q 21 9 10 13 Z",
    fringe: swept,
  },
]

const mens_hair: List<Hair> = [
  Hair { behind: "", fringe: "M -11 -3 Q -13 -16 0 -16 Q 13 -16 11 -3 L 8 -9 H -8 Z" },
  Hair {
    behind: "",
    fringe: "M -11 -3 Q -14 -15 -3 -16 Q 8 -20 12 -12 L 11 -3 Q 8 -7 7 -10 Q -2 -7 -8 -9 Z",
  },
  Hair {
    behind: "",
    fringe: "M -11 -3 Q -16 -10 -9 -14 Q -6 -20 0 -17 Q 6 -20 9 -14 Q 16 -10 11 -3 Q 9 -10 0 -9 Q -9 -10 -11 -3 Z",
  },
]

// Founders and those who married in have a tone of their own, and children take after their
// parents.
fn skin_tone(person: Person) -> Int {
  home = birth_home(person) else return (Int(person) * 5 + 1) % skin_tones.size
  (skin_tone(home.mother) + skin_tone(home.father) + Int(person) % 2) / 2
}

fn hair_color(person: Person) -> Literal {
  if person.age >= 70 { return "#d9d6de" }
  if person.age >= 55 { return "#8d8893" }
  hair_colors[Int(person) * 3 % hair_colors.size]
}

fn hair(person: Person) -> Hair {
  styles = if person.sex == :female { womens_hair } else { mens_hair }
  styles[(Int(person) + person.age) % styles.size]
}

// The outline of a portrait, or with a larger `radius`, a ring around one.
pub view Frame(sex: Sex, radius: F64 = 23.0, ...rect) {
  <rect
    x={-radius}
    y={-radius}
    width={2.0 * radius}
    height={2.0 * radius}
    rx={if sex == :female { radius } else { radius - 17.0 }}
    ...
  />
}

// A page that has portraits has to draw these once.
pub view PortraitClips() {
  <clipPath id="frame-female"><Frame sex={:female}/></clipPath>
  <clipPath id="frame-male"><Frame sex={:male}/></clipPath>
}

pub view Portrait(person: Person) {
  live style = hair(person)

  <g
    class="portrait"
    clip-path={if person.sex == :female { "url(#frame-female)" } else { "url(#frame-male)" }}
  >
    <Frame sex={person.sex} class="backdrop"/>
    <g
      transform={
        if person.age < 13 { "translate(0 4) scale(0.9)" } else { "translate(0 1) scale(1.08)" }
      }
    >
      <path d={@style.behind} fill={hair_color(person)}/>
      <ellipse cy="24" rx="18" ry="13" fill={clothes[Int(person) % clothes.size]}/>
      <ellipse cy="-2" rx="10.5" ry="12" fill={skin_tones[skin_tone(person)]}/>
      <path d={@style.fringe} fill={hair_color(person)}/>
      <Features person={person}/>
    </g>
  </g>
}

view Features(person: Person) {
  if person.sex == :male and person.age >= 30 and person.age % 3 != 1 {
    <path
      d="M -10.5 -1 Q -11 13 0 13 Q 11 13 10.5 -1 Q 8 8 0 7.5 Q -8 8 -10.5 -1 Z"
      fill={hair_color(person)}
    />
  }
  <path class="eyes" d="M -4 -2 v 0.5 M 4 -2 v 0.5"/>
  <path class="ink" d="M -2.8 3.2 Q 0 5.8 2.8 3.2"/>
  if person.age >= 50 and person.age % 2 == 1 {
    <path class="ink" d="M -1 -2 a 3.4 3.4 0 1 0 0 0.1 h 2 a 3.4 3.4 0 1 0 0 -0.1"/>
  }
}

// The baby, asleep in her cradle.
pub view Cradle() {
  <g class="cradle">
    <path class="rocker" d="M -34 19 Q 0 33 34 19 M -16 14 l -3 10 M 16 14 l 3 10"/>
    <path class="hood" d="M -32 -2 Q -34 -32 -4 -30 L -10 -2 Z"/>
    <circle cx="-9" cy="-11" r="10.5" fill={skin_tones[skin_tone(family.baby)]}/>
    <path class="ink" d="M -15 -12 q 2 2 4 0 M -7 -12 q 2 2 4 0 M -10 -21 q 3 -4 4 0"/>
    <path class="quilt" d="M -6 -1 Q 4 -19 20 -13 Q 30 -10 31 -1 Z"/>
    <path class="basket" d="M -33 -4 H 33 Q 32 18 14 18 H -14 Q -32 18 -33 -4 Z"/>
    <path class="weave" d="M -28 4 H 28 M -23 11 H 23"/>
  </g>
}
