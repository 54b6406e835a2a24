// What's going on in the tree, and what a click on a person does there.
import ./game
import ./panel/desk
import ./rules/clues { can_be_asked }
import ./rules/family { Pair, Person, baby, pair_of }
import ./rules/guests { Objection, objection_to }
import ./rules/language { Language, Word }
import ./rules/verses { Verse }
import ./sound/score { verse_length }
import ./sound/sound
import ./tree/camera
import ./tree/layout

// The tree turned round, to show everyone who calls `other` by this word.
pub data Look { other: Person, word: Word }

pub type Scene =
  | waiting
  | speaking(Person)
  | asked(Pair)
  | looking(Look)
  | gathering(verse: Verse, objection: Objection?)
  | singing(Verse)

var begun = Scene.waiting

// Another tab can change the notebook, so a scene goes on only while what it says is true.
pub live current: Scene = match @begun {
  :asked(pair) if can_be_asked(pair) and game.known_term(pair) is none => :waiting
  :looking(look) if not game.notebook.knows(look.word) => :waiting
  :gathering(verse, _) if not game.notebook.can_gather(verse) => :waiting
  :gathering(verse, objection) if objection != objection_to(verse, brought_for(verse)) =>
    :gathering(verse, none)
  :singing(verse) if not game.notebook.sung.has(verse) => :waiting
  else => @begun
}

// Otherwise a look would come back when the other tab defined its word again.
task drop_ended_look {
  run while @begun is :looking(_) and @current == :waiting

  @begun = :waiting
}

pub live asked: Pair? = if @current is :asked(pair) { pair } else { none }
pub live looking: Look? = if @current is :looking(look) { look } else { none }
pub live gathering: Verse? = if @current is :gathering(verse, _) { verse } else { none }
pub live singing: Verse? = if @current is :singing(verse) { verse } else { none }

pub live speaker: Person? = match @current {
  :speaking(person) => person
  :asked(pair) => pair.speaker
  else => none
}

// The pair that the tree traces and the caption describes.
pub live examined: Pair? = match @current {
  :asked(pair) => pair
  :gathering(_, some(:uninvited(person))) => pair_of(baby, person)
  else => none
}

// Whose words label the tree. The lullaby speaks for the baby.
pub live viewpoint: Person? = if @current is :gathering(_, _) | :singing(_) {
  baby
} else {
  @speaker
}

// The look that the caption offers, if it gives a word that the player has defined.
pub live offered_look: Look? = if @asked is some(pair)
    and game.known_term(pair) is some(word)
    and game.notebook.knows(word) {
  Look { other: pair.other, word }
} else {
  none
}

// Those whom the look tags in the tree, and names in the caption.
pub live callers: List<Person> =
  @looking.map(look => game.notebook.callers(look.word, look.other, layout.reading_order)) else []

pub live brought: List<Person> = @gathering.map(brought_for) else []

// Someone who was chosen for this verse may since have come to the cradle with another.
fn brought_for(verse: Verse) -> List<Person> {
  Person.all.filter(person => game.notebook.chosen.has((verse, person)) and can_be_brought(person))
}

pub fn can_be_brought(person: Person) -> Bool { person != baby and not game.arrivals.has(person) }

pub fn clear() {
  @begun = :waiting
  sound.hush()
}

pub fn ask(pair: Pair) {
  game.hear(pair)
  @begun = :asked(pair)
  if game.known_term(pair) is some(word) { sound.say(word, pair.speaker) }
}

pub fn turn_round(look: Look) {
  // It's only a look, so no notebook changes.
  claim never uses Storage

  @begun = :looking(look)
}

pub fn pick(person: Person) {
  if @gathering is some(verse) { return bring_or_send_back(verse, person) }

  // The speaker stays until they're picked again, so each question takes just one click.
  first = @speaker else {
    @begun = :speaking(person)
    return
  }

  if pair_of(first, person) is some(pair) { ask(pair) } else { clear() }
}

pub fn gather(verse: Verse) {
  @begun = :gathering(verse, none)
  desk.turn_to(:lullaby)
  camera.take_focus()
}

fn bring_or_send_back(verse: Verse, person: Person) {
  if not can_be_brought(person) { return }
  game.toggle_guest(verse, person)
  @begun = :gathering(verse, none)
}

pub fn try_to_sing(verse: Verse) {
  match game.sing(verse, @brought) {
    none => perform([verse])
    some(:wrong_guests(objection)) => @begun = :gathering(verse, objection)

    // This happens only if another tab has just started the language over.
    some(:words_unknown) => clear()
  }
}

// Sings each verse in turn, unless the player moves on to something else.
pub action perform(verses: List<Verse>) {
  restart if running

  for verse in verses {
    @begun = :singing(verse)
    sound.play_tune(verse.language())
    await sleep(verse_length)
    if @singing != verse { return }
  }
}

pub fn change_language(language: Language) {
  if language == game.language { return }
  clear()
  game.choose_language(language)
  desk.turn_to(:lullaby)
}

pub fn start_over() {
  clear()
  game.forget_language()
}
