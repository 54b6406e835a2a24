import random
import test_tabs { BrowserTab, css, open_tab }
import ./rules/definition { Piece, Trait }
import ./rules/family { all_pairs }
import ./test_helpers/player { ask, define, open_word, pick, turn_to }
import ./test_helpers/saves { nearly_finished, opened_with, save_key }
import ./test_helpers/shown {
  headline, language_shown, pairs_listed, tallies, text_of, who_is_brought, who_is_tagged,
}
import ./wording { piece_label }

with test_tabs

test "a saved game is taken up where it was left" {
  tab = opened_with(nearly_finished())
  expect tallies(tab) == ["4 of 5 sung", "6 of 6 defined"]
  pick(tab, ["Bring her lulo", "Fia", "Pip", "Remy", "Lark", "Sing the verse"])
  expect text_of(tab, ".farewell p").starts_with("You learned Nuli after hearing 0 pairs.")
}

test "a save that's damaged, or has a wrong definition in it, gives a fresh game" {
  tab = opened_with(each("\{", nearly_finished().replace("older", "younger")))
  expect tallies(tab) == ["0 of 5 sung", "0 of 6 defined"]
  define(tab, :dalo)
  expect tab.count(css(".tick")) == 1
}

test "a verse listed twice in Ishka's notebook doesn't cost the player Nuli's" {
  damaged = nearly_finished().replace(`"pearl"`, `"pearl","pearl"`)
  tab = opened_with(damaged)
  expect tallies(tab) == ["4 of 5 sung", "6 of 6 defined"]

  // Choosing a language saves the game.
  tab.click("Ishka")
  expect tallies(tab) == ["0 of 6 sung", "0 of 7 defined"]
  expect tab.stored_keys(:local).any(key => tab.stored(:local, key) == damaged)
  tab.reload()
  tab.click("Nuli")
  expect tallies(tab) == ["4 of 5 sung", "6 of 6 defined"]
}

// The saves below are written out, so that they stay as the first release wrote them.
const dalo_defined = `[["dalo",{"senses":[{"pieces":[{"generation":"above"},{"sex":"male"}]}]}]]`
const otto_to_teo = `{"speaker":"otto","other":"teo"}`

// With no arguments, it's a true save, in which dalo has been heard, defined and sung.
fn dalo_save(
  filed_under: Str = "nuli",
  heard: Str = otto_to_teo,
  drafts: Str = dalo_defined,
  accepted: Str = dalo_defined,
  sung: Str = `"shell"`,
) -> Text {
  book = "\{\"heard\":[{heard}],\"drafts\":{drafts},\"accepted\":{accepted},\"sung\":[{sung}]}"
  "\{\"last_language\":\"{filed_under}\",\"notebooks\":[[\"{filed_under}\",{book}]]}"
}

fn expect_fresh_game(tab: BrowserTab) {
  expect language_shown(tab) == "Nuli"
  expect tallies(tab) == ["0 of 5 sung", "0 of 6 defined"]
  expect tab.count(css(".guest")) == 0 and tab.count(css(".start-over")) == 0
}

test "a save from the first release is taken up" {
  tab = opened_with(dalo_save())
  expect tallies(tab) == ["1 of 5 sung", "1 of 6 defined"]
  expect tab.count(css(".guest")) == 8 and tab.count(css(".start-over")) == 1
  open_word(tab, :dalo)
  expect pairs_listed(tab) == ["Otto → Teo"]
}

test "a save that lists a verse or a pair twice gives a fresh game" {
  expect_fresh_game(
    opened_with(
      each(dalo_save(sung: `"shell","shell"`), dalo_save(heard: "{otto_to_teo},{otto_to_teo}"))
    )
  )
}

test "a save in which the baby was heard to speak gives a fresh game" {
  expect_fresh_game(opened_with(dalo_save(heard: `{"speaker":"una","other":"mira"}`)))
}

test "a notebook that's filed under another language is in neither" {
  tab = opened_with(
    each(
      dalo_save(filed_under: "sevani"),
      dalo_save(filed_under: "sevani", drafts: "[]", sung: ""),
      dalo_save(filed_under: "sevani", accepted: "[]", sung: ""),
    )
  )
  expect tallies(tab) == ["0 of 7 sung", "0 of 7 defined"]
  expect tab.count(css(".guest")) == 0 and tab.count(css(".start-over")) == 0
  tab.click("Nuli")
  expect_fresh_game(tab)
}

// Two tabs can save this, if one changes a piece just as the other has the word accepted.
test "a defined word goes by its accepted definition, whatever draft was saved with it" {
  tab = opened_with(dalo_save(drafts: dalo_defined.replace("male", "female"), sung: ""))
  tab.press_in("Bring her dalo", "enter")
  expect text_of(tab, ".verse[aria-current=true] .errand")
    == "dalo: anyone who is one generation above me, and male."
  open_word(tab, :dalo)
  expect tab.count(css(".mark.right")) == 1 and tab.count(css(".mark.wrong")) == 0
}

// Every way that a player makes something, short of having it checked or sung.
type Work = ask(Pair) | toggle(Piece) | add_meaning | choose_guest(Person)

// Five of each kind, in any order.
fn draw_session(seed: u64) -> List<Work> {
  var rng = random.new(seed), session = List<Work>()
  (pairs, pieces) = (all_pairs(), Trait.all.flat_map(kind => kind.pieces()))
  for _ in 0..5 {
    session.push(:ask(pairs[rng.below(pairs.size)]))
    session.push(:toggle(pieces[rng.below(pieces.size)]))
    session.push(:add_meaning)
    session.push(:choose_guest(Person.all[rng.below(Person.all.size)]))
  }

  rng.shuffle(edit session)
  session
}

fn carry_out(tab: BrowserTab, work: Work) {
  tab.press("escape")
  match work {
    :ask(pair) => pick(tab, [pair.speaker.label, pair.other.label], using: :keyboard)
    :toggle(piece) => {
      open_word(tab, :nema)
      tab.click(piece_label(piece))
    }
    :add_meaning => {
      open_word(tab, :nema)
      if tab.is_enabled("Another meaning") { tab.click("Another meaning") }
    }
    :choose_guest(person) => {
      turn_to(tab, "Lullaby")
      tab.click("Bring her dalo")
      if person != :una { tab.press_in(person.label, "enter") }
    }
  }
}

fn all_work_shown(tab: BrowserTab) -> List<Text> {
  tab.press("escape")
  pages = Language.nuli.words().map(word => {
    open_word(tab, word)
    "{text_of(tab, ".use, .sentence, .meaning")} {tab.count(css(".segmented button"))}"
  })

  turn_to(tab, "Lullaby")
  tab.click("Bring her dalo")
  pages + who_is_brought(tab)
}

test "whatever the player has made is still there after a reload" {
  set_time_limit(2m)
  tab = opened_with(dalo_save(sung: ""))
  tab.click("Mute")
  for work in draw_session(each(1, 2, 3)) { carry_out(tab, work) }
  before = all_work_shown(tab)
  tab.reload()
  expect all_work_shown(tab) == before
}

test "the game goes on when nothing can be saved" {
  tab = open_tab("/")
  tab.set_storage_full(true)
  pick(tab, ["Otto", "Teo"])
  expect headline(tab) == "Otto calls Teo dalo"
  define(tab, :dalo)
  expect tab.count(css(".tick")) == 1
}

test "a verse isn't sung if another tab has started its language over" {
  (first, second) = (open_tab("/"), open_tab("/"))
  define(first, :dalo)
  pick(first, ["Bring her dalo", "Lev", "Dov", "Rafe", "Teo", "Emil", "Kit", "Cal", "Finn"])
  pick(second, ["Start Nuli over", "Forget it all"])
  expect headline(first) == "Pick someone to speak." and first.count(css(".brought")) == 0
  expect tallies(first) == ["0 of 5 sung", "0 of 6 defined"]
}

test "two tabs in different languages each hear and forget in their own" {
  (nuli, sevani) = (open_tab("/"), open_tab("/"))
  sevani.click("Sevani")
  pick(nuli, ["Otto", "Teo"])
  pick(sevani, ["Otto", "Hana"])
  pick(nuli, ["Kit"])
  expect who_is_tagged(nuli) == ["Teo", "Kit"]
  expect who_is_tagged(sevani) == ["Hana"]

  pick(nuli, ["Start Nuli over", "Forget it all", "Otto"])
  expect nuli.count(css(".tag")) == 0
  expect sevani.texts(css(".tag")) == ["vetu"]
}

test "nothing in the tree gives away the baby's word for someone until its verse is sung" {
  tab = opened_with(nearly_finished())
  clues = css("#person-fia[data-hue], #person-fia .tag, #person-fia.previewed")
  pick(tab, ["Una", "Fia"])
  expect tab.texts(css(".bubble text")) == ["z z z"] and tab.count(css(".bubble[data-hue]")) == 0
  expect tab.attribute("Fia", "aria-description") == "female, aged 11" and tab.count(clues) == 0

  tab.click("Bring her lulo")
  expect tab.attribute("Fia", "aria-description") == "female, aged 11" and tab.count(clues) == 0

  pick(tab, ["Not now", "Otto", "Teo", "Bring her lulo"])
  pick(tab, ["Fia", "Pip", "Remy", "Lark", "Sing the verse", "Una", "Fia"])
  expect tab.texts(css(".bubble text")) == ["lulo"] and tab.count(css(".bubble[data-hue]")) == 1
  expect tab.attribute("Fia", "aria-description") == "female, aged 11, called lulo"
  expect tab.count(clues) == 2

  // Asking her taught the player nothing, so it isn't counted.
  expect text_of(tab, ".farewell p").starts_with("You learned Nuli after hearing 1 pair.")
}

test "random clicking never breaks the page, early or late in a game" {
  set_time_limit(3m)
  tab = open_tab("/")
  if each(false, true) {
    tab.store(:local, save_key, nearly_finished())
    tab.reload()
  } else {
    open_word(tab, :nema)
  }

  tab.run_random_steps(120)
}
