// Whole games: playing one through, and taking one up again.
import random
import test_tabs { BrowserTab, css, open_tab }
import ./rules/definition { Piece, all_pieces }
import ./rules/family { all_pairs }
import ./rules/language { inherited_languages }
import ./test_helpers/player { ask, finish, open_word, pick, turn_to }
import ./test_helpers/saves { dalo_defined, dalo_save, nearly_finished, opened_with, save_key }
import ./test_helpers/shown { headline, pairs_listed, tallies, text_of, who_is_brought }
import ./wording { piece_label }

with test_tabs

test "a first word and verse go as README.md shows" {
  set_time_limit(2m)
  tab = open_tab("/")
  pick(tab, ["Otto", "Teo"])
  expect headline(tab) == "Otto calls Teo dalo"
  tab.click("Kit")
  expect headline(tab) == "Otto calls Kit dalo"

  tab.click(css(".caption .word", text: "dalo"))
  pick(tab, ["1 above", "Check"])
  expect text_of(tab, ".mistake")
    == "Not quite. Runa calls Oda nema, but your definition makes her dalo."
  pick(tab, ["male", "Check", "Bring her dalo"])
  pick(tab, ["Lev", "Dov", "Rafe", "Teo", "Emil", "Kit", "Cal", "Finn", "Sing the verse"])
  expect tab.count(css(".guest")) == 8 and tallies(tab) == ["1 of 5 sung", "1 of 6 defined"]
}

test "a language can be played from start to finish" {
  set_time_limit(3m)
  wanted = each(inherited_languages)
  tab = open_tab("/")
  tab.click(wanted.label())
  finish(tab, wanted)
  expect tab.is_visible("Everyone has come, and Una is asleep.")
  expect tab.count(css(".guest")) == 45
  expect tab.count(css(".languages svg")) == 1
  tab.click(if wanted == :nuli { "Learn Sevani" } else { "Learn Nuli" })
  expect tab.count(css(".guest")) == 0
}

test "a saved game is taken up where it was left" {
  tab = opened_with(nearly_finished())
  expect tallies(tab) == ["4 of 5 sung", "6 of 6 defined"]
  pick(tab, ["Bring her lulo", "Fia", "Pip", "Remy", "Lark", "Sing the verse"])
  expect text_of(tab, ".farewell p").starts_with("You learned Nuli after hearing 0 pairs.")
}

test "a save from the first release is taken up" {
  tab = opened_with(dalo_save())
  expect tallies(tab) == ["1 of 5 sung", "1 of 6 defined"]
  expect tab.count(css(".guest")) == 8 and tab.count(css(".start-over")) == 1
  open_word(tab, :dalo)
  expect pairs_listed(tab) == ["Otto → Teo"]
}

// Two tabs can save this, if one changes a piece just as the other has the word accepted.
test "a defined word goes by its accepted definition, whatever draft was saved with it" {
  tab = opened_with(dalo_save(drafts: dalo_defined.replace("male", "female"), sung: ""))
  tab.press_in("Bring her dalo", "enter")
  expect text_of(tab, ".verse[aria-current=true] .errand")
    == "dalo: anyone who is one generation above me, and male."
  open_word(tab, :dalo)
  expect tab.count(css(".mark.right")) == 1 and tab.count(css(".mark.wrong")) == 0
}

// Every way that a player makes something, short of having it checked or sung.
type Work = ask(Pair) | toggle(Piece) | add_meaning | choose_guest(Person)

// Five of each kind, in any order.
fn draw_session(seed: u64) -> List<Work> {
  var rng = random.new(seed), session = List<Work>()
  pairs = all_pairs()
  for _ in 0..5 {
    session.push(:ask(pairs[rng.below(pairs.size)]))
    session.push(:toggle(all_pieces[rng.below(all_pieces.size)]))
    session.push(:add_meaning)
    session.push(:choose_guest(Person.all[rng.below(Person.all.size)]))
  }

  rng.shuffle(edit session)
  session
}

fn carry_out(tab: BrowserTab, work: Work) {
  tab.press("escape")
  match work {
    :ask(pair) => pick(tab, [pair.speaker.label, pair.other.label], using: :keyboard)
    :toggle(piece) => {
      open_word(tab, :nema)
      tab.click(piece_label(piece))
    }
    :add_meaning => {
      open_word(tab, :nema)
      if tab.is_enabled("Another meaning") { tab.click("Another meaning") }
    }
    :choose_guest(person) => {
      turn_to(tab, "Lullaby")
      tab.click("Bring her dalo")
      if person != :una { tab.press_in(person.label, "enter") }
    }
  }
}

fn all_work_shown(tab: BrowserTab) -> List<Text> {
  tab.press("escape")
  pages = Language.nuli.words().map(word => {
    open_word(tab, word)
    "{text_of(tab, ".use, .sentence, .accepted")} {tab.count(css(".segmented button"))}"
  })

  turn_to(tab, "Lullaby")
  tab.click("Bring her dalo")
  pages + who_is_brought(tab)
}

test "whatever the player has made is still there after a reload" {
  set_time_limit(2m)
  tab = opened_with(dalo_save(sung: ""))
  tab.click("Mute")
  for work in draw_session(each(1, 2, 3)) { carry_out(tab, work) }
  before = all_work_shown(tab)
  tab.reload()
  expect all_work_shown(tab) == before
}

test "random clicking never breaks the page, early or late in a game" {
  set_time_limit(3m)
  tab = open_tab("/")
  if each(false, true) {
    tab.store(:local, save_key, nearly_finished())
    tab.reload()
  } else {
    open_word(tab, :nema)
  }

  tab.run_random_steps(120)
}
