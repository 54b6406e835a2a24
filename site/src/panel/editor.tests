import test_tabs { css, open_tab }
import ../test_helpers/player { define, open_word, pick }
import ../test_helpers/shown { headline, pairs_listed, pieces_pressed, text_of, who_is_tagged }

with test_tabs

test "a wrong definition is shown one mistaken pair, until the draft is mended" {
  tab = open_tab("/")
  open_word(tab, :nema)
  expect tab.is_disabled("Check")
  tab.click("1 above")
  tab.click("Check")
  expect text_of(tab, ".mistake")
    == "Not quite. Runa calls Bram dalo, but your definition makes him nema."
  expect headline(tab) == "Runa calls Bram dalo"

  pick(tab, ["female", "older"])
  expect text_of(tab, ".remark") == "That pair is right now. Check again, for all the others."
  expect text_of(tab, ".sentence")
    == "nema anyone who is one generation above me, and female, and older than me."
  tab.click("Check")
  expect text_of(tab, ".mistake")
    == "Not quite. Sana calls Runa nema, but your definition leaves her out."

  pick(tab, ["older", "Check"])
  expect text_of(tab, ".accepted") == "anyone who is one generation above me, and female."
  expect tab.is_focused(css(".defined"))
  expect tab.count(css(".tick")) == 1
  tab.click("Go on to dalo")
  expect tab.is_visible("Who is my dalo?")
}

test "the verdict passes over the baby, even where hers is the first of the closest mistakes" {
  tab = open_tab("/")
  open_word(tab, :umbo)
  pick(tab, ["2+ above", "Another meaning", "1 below", "sister & brother", "father’s", "older"])
  tab.click("Check")
  expect text_of(tab, ".mistake")
    == "Not quite. Ida calls Remy lulo, but your definition makes him umbo."
  expect headline(tab) == "Ida calls Remy lulo"
}

test "once a word is defined, the tree shows it for any speaker but the baby" {
  tab = open_tab("/")
  define(tab, :keki)
  tab.click("Joss")
  expect who_is_tagged(tab) == ["Gus", "Lena", "Nils", "Eve"]
  pick(tab, ["New speaker", "Una"])
  expect tab.count(css(".tag")) == 0
}

test "meanings are edited one at a time, and can be removed" {
  tab = open_tab("/")
  open_word(tab, :nema)
  pick(tab, ["male", "Another meaning", "older", "Another meaning", "siblings"])
  expect tab.is_disabled("Another meaning")
  tab.click("Meaning 2")
  expect pieces_pressed(tab) == ["older"]
  tab.click("Remove")
  expect text_of(tab, ".sentence") == "nema anyone who is male; also anyone who is my sibling."
  pick(tab, ["Remove", "Clear"])
  expect tab.is_disabled("Check")
}

test "a half-written draft stays with its word, even after a reload" {
  tab = open_tab("/")
  open_word(tab, :umbo)
  tab.click("older")
  open_word(tab, :keki)
  expect tab.count(css(".piece[aria-pressed=true]")) == 0
  tab.reload()
  open_word(tab, :umbo)
  expect pieces_pressed(tab) == ["older"]
}

test "two tabs that edit one draft both see all of it" {
  (first, second) = (open_tab("/"), open_tab("/"))
  for tab in [first, second] { open_word(tab, :nema) }
  pick(first, ["1 above", "Another meaning"])
  pick(second, ["Meaning 2", "Remove"])
  first.click("female")
  second.click("Check")
  expect text_of(first, ".accepted") == "anyone who is one generation above me, and female."
}

test "the notebook marks each heard pair that the draft gets wrong" {
  tab = open_tab("/")
  pick(tab, ["Joss", "Sana", "Zia", "Dov", "Gret"])
  open_word(tab, :nema)
  expect tab.count(css(".mark")) == 0
  pick(tab, ["1 above", "direct line"])
  expect pairs_listed(tab) == ["Joss → Dov", "Joss → Zia", "Joss → Sana"]
  expect tab.texts(css(".use:has(.right) .names")) == ["Joss → Sana"]
  expect tab.texts(css(".wrong")) == ["picked, but dalo", "left out"]
  pick(tab, ["direct line", "two sisters"])
  expect pairs_listed(tab) == ["Joss → Sana", "Joss → Zia"]
}

test "the tree rings whom the draft picks for the speaker, but not for the baby" {
  tab = open_tab("/")
  open_word(tab, :nema)
  pick(tab, ["same", "two sisters", "Bea"])
  expect tab.texts(css(".previewed .name")) == ["Una"]
  expect tab.is_visible("Dashed rings show whom your nema picks for Bea.")
  pick(tab, ["New speaker", "Cora"])
  expect tab.texts(css(".previewed .name")) == ["Sana", "Rafe", "Zia", "Mira"]
  pick(tab, ["New speaker", "Una"])
  expect tab.count(css(".previewed")) == 0 and tab.count(css(".legend")) == 0
}

test "a double click on Remove doesn't also clear the meaning that's left" {
  tab = open_tab("/")
  open_word(tab, :nema)
  pick(tab, ["female", "Another meaning", "older"])
  tab.double_click("Remove")
  expect text_of(tab, ".sentence") == "nema anyone who is female."
}

type Stutter = double_click | held_enter

test "a press that's repeated by accident takes no more from a draft than one press does" {
  set_time_limit(2m)
  (meanings, stutter) = (each(1..=3), each(Stutter.all))
  button = css(each(".meanings > .ghost:nth-last-child(2)", ".meanings > .ghost:last-child"))
  (once, repeated) = (open_tab("/", browser: "once"), open_tab("/", browser: "repeated"))
  for tab in [once, repeated] {
    open_word(tab, :nema)
    for i, piece in ["female", "older", "siblings"][..meanings] {
      if i > 0 { tab.click("Another meaning") }
      tab.click(piece)
    }
  }

  if once.is_disabled(button) { return }
  once.click(button)
  match stutter {
    :double_click => repeated.double_click(button)
    :held_enter => {
      repeated.focus(button)
      repeated.key_down("enter")
      for _ in 0..3 { repeated.key_repeat("enter") }
      repeated.key_up("enter")
    }
  }

  expect text_of(repeated, ".sentence") == text_of(once, ".sentence")
}
