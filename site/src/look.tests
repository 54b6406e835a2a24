// Turning the tree round, to see who else calls someone by a word.
import test_tabs { BoundingBox, BrowserTab, css, open_tab }
import ./rules/language { Language }
import ./test_helpers/player { define, open_number, open_word, pick, sing, turn_to }
import ./test_helpers/saves { Pointer, finished, nothing_sung, opened_in, opened_with, save_key }
import ./test_helpers/shown {
  headline, pairs_listed, tallies, text_of, who_is_picked, who_is_tagged,
}
import ./test_helpers/sight { expect_caption_to_fit, is_within, windows }
import ./wording { listed }

with test_tabs

const who_else_her = "Who else calls her that?"
const who_else_him = "Who else calls him that?"

// The caption, the tags and what a screen reader is told all have just these names.
fn expect_look(tab: BrowserTab, said: Str, names: Str) {
  [count, _, _, other, word] = said.words().list() else panic("a headline has five words")
  expect tab.texts(css(".says[role=status] p")) == [said, names]
  expect who_is_picked(tab) == [other]

  tagged = who_is_tagged(tab)
  expect listed(tagged.map(name => name[..])) == names and "{tagged.size}" == count
  expect tab.texts(css(".tag")).all(tag => tag == word)
  expect tab.texts(css(".relative[aria-description$=', calls {other} {word}'] .name")) == tagged
  expect tab.count(css(".relative[aria-description*=call]")) == tagged.size
  expect tab.count(css(".thread, .bubble, .previewed, .legend, .traits")) == 0
}

fn expect_nobody_picked(tab: BrowserTab) {
  expect headline(tab) == "Pick someone to speak."
  expect who_is_picked(tab) == [] and tab.count(css(".tag")) == 0
}

test "a defined word can be seen from the other end, and one that's only heard can't" {
  tab = open_tab("/")
  pick(tab, ["Lev", "Runa"], using: :keyboard)
  expect headline(tab) == "Lev calls Runa nema" and not tab.is_visible(who_else_her)

  define(tab, :nema)
  tab.press("escape")
  pick(tab, ["Lev", "Runa"], using: :keyboard)
  expect tab.count(css(".thread, .bubble")) == 2
  tab.click(who_else_her)
  expect_look(
    tab,
    "16 relatives call Runa nema",
    "Lev, Cora, Dov, Sana, Pia, Rafe, Zia, Mira, Teo, Emil, Noor, Kit, Hana, Cal, Edda and Finn",
  )
  expect tab.texts(css(".caption .buttons button")) == ["New speaker"]
}

test "picking someone ends a look and makes them the speaker, and nothing has been saved" {
  tab = open_tab("/")
  define(tab, :nema)
  pick(tab, ["Lev", "Runa"], using: :keyboard)
  saved = tab.stored(:local, save_key)
  pick(tab, [who_else_her, "Teo"], using: :keyboard)
  expect headline(tab) == "What does Teo call…" and who_is_picked(tab) == ["Teo"]
  expect who_is_tagged(tab) == ["Runa", "Gret", "Dela", "Vida", "Wen"]
  expect tab.attribute("Runa", "aria-description") == "female, aged 52, called nema"
  expect tab.stored(:local, save_key) == saved

  tab.reload()
  open_word(tab, :nema)
  expect pairs_listed(tab) == ["Lev → Runa"]
}

test "the person who's looked at, and the one who was asked, become the speaker like anyone else" {
  name = each("Runa", "Lev")
  tab = opened_with(nothing_sung())
  pick(tab, ["Lev", "Runa", who_else_her, name], using: :keyboard)
  expect headline(tab) == "What does {name} call…"
}

type Ending = escape | new_speaker | change_language | start_over | reload

test "one relative calls Oda keki, until the look is ended with nobody picked" {
  tab = open_tab("/")
  define(tab, :keki)
  pick(tab, ["Yeva", "Oda", who_else_her], using: :keyboard)
  expect_look(tab, "1 relative calls Oda keki", "Yeva")
  match each(Ending.all) {
    :escape => tab.press("escape")
    :new_speaker => tab.click("New speaker")
    :change_language => pick(tab, ["Sevani", "Nuli"])
    :start_over => {
      turn_to(tab, "Lullaby")
      pick(tab, ["Start Nuli over", "Forget it all"])
    }
    :reload => tab.reload()
  }

  expect_nobody_picked(tab)
}

test "in No. 417, the keyboard turns the tree round, the rings go, and the focus is kept" {
  tab = open_tab("/")
  words = Language.invented(417).words()
  open_number(tab, "417")
  define(tab, words[1])
  open_word(tab, words[2])
  tab.click("female")
  pick(tab, ["Runa", "Bram"], using: :keyboard)
  expect text_of(tab, ".legend") == "Dashed rings show whom your yeso picks for Runa."
  expect tab.count(css(".previewed")) > 0

  for _ in 0..10 {
    if not tab.is_focused(who_else_him) { tab.press("tab") }
  }

  tab.press("enter")
  expect_look(tab, "3 relatives call Bram vanu", "Runa, Ivo and Gret")
  expect tab.is_focused(css(".caption"))
  for key in ["tab", "tab"] { tab.press(key) }
  expect tab.is_focused("New speaker")
  tab.press("enter")
  expect_nobody_picked(tab)
}

test "a look leaves Una out, and can't start from her, until that word's verse has been sung" {
  tab = opened_with(nothing_sung(languages: [:sevani], last: :sevani))
  pick(tab, ["Una", "Lena"], using: :keyboard)
  expect headline(tab) == "Una has no word for Lena yet." and not tab.is_visible(who_else_her)
  pick(tab, ["New speaker", "Bea", "Lena", who_else_her], using: :keyboard)
  expect_look(tab, "2 relatives call Lena sili", "Joss and Bea")

  sing(tab, :plume)
  pick(tab, [each("Una", "Bea"), "Lena", who_else_her], using: :keyboard)
  expect_look(tab, "3 relatives call Lena sili", "Joss, Bea and Una")
}

test "Una can be the one who's looked at" {
  tab = opened_with(nothing_sung(languages: [:ishka], last: :ishka))
  pick(tab, ["Mira", "Una", who_else_her], using: :keyboard)
  expect_look(tab, "5 relatives call Una ena", "Oda, Yeva, Gret, Dela and Mira")
}

test "starting over in another tab ends a look, even once the word is defined again" {
  set_time_limit(2m)
  first = open_tab("/")
  pick(first, ["Torru"], using: :keyboard)
  define(first, :toba)
  pick(first, ["Kit", "Osk", who_else_him], using: :keyboard)
  expect_look(first, "7 relatives call Osk toba", "Teo, Emil, Kit, Finn, Ash, Otto and Remy")

  second = open_tab("/")
  pick(second, ["Start Torru over", "Forget it all"])
  expect_nobody_picked(first)
  define(second, :toba)
  expect tallies(first).last() == "1 of 7 defined"
  expect_nobody_picked(first)
}

test "a look goes on, and stays true, while another tab sings its verse and leaves its language" {
  set_time_limit(2m)
  first = opened_with(nothing_sung(languages: [:sevani, :nuli], last: :sevani))
  pick(first, ["Bea", "Lena", who_else_her], using: :keyboard)

  second = open_tab("/")
  sing(second, :plume)
  expect_look(first, "3 relatives call Lena sili", "Joss, Bea and Una")
  pick(second, ["Nuli", "Start Nuli over", "Forget it all"])
  expect_look(first, "3 relatives call Lena sili", "Joss, Bea and Una")
}

test "on the smallest phone, the buttons and then all 34 names are in sight" {
  set_time_limit(2m)
  window = BoundingBox { x: 0.0, y: 0.0, width: 320.0, height: 568.0 }
  save = nothing_sung(languages: [:sevani], last: :sevani)
  tab = opened_in(320, 568, save, pointer: each(Pointer.all))
  pick(tab, ["Osk", "Dela"], using: :keyboard)
  expect_caption_to_fit(tab)
  for name in ["Ask the other way", "New speaker", who_else_her] {
    expect is_within(tab.bounding_box(name), window)
  }

  tab.click(who_else_her)
  expect_look(
    tab,
    "34 relatives call Dela gawa",
    "Bram, Oda, Yeva, Tor, Hal, Runa, Ivo, Gret, Anso, Osk, Vida, Jory, Wen, Lev, Cora, Dov, Sana, Pia, Rafe, Zia, Mira, Noor, Cal, Edda, Finn, Gus, Lena, Joss, Bea, Ash, Tess, Eve, Fia and Pip",
  )
  expect_caption_to_fit(tab)
  expect is_within(tab.bounding_box(css(".callers")), window)
}

test "in any window, the longest answer and the longest list fit, and don't move the tree" {
  set_time_limit(3m)
  save = finished(languages: [:invented(58)], last: :invented(58))
  tab = opened_in(320, 568, save, pointer: each(Pointer.all))
  frames = windows.map(((width, height)) => {
    tab.resize(width, height)
    tab.bounding_box(css(".tree")).height
  })

  pick(tab, ["Cora", "Edda"], using: :keyboard)
  expect tab.is_visible(who_else_her)
  expect text_of(tab, ".detail")
    == "Edda is her mother’s sister’s daughter’s husband’s father’s brother’s daughter."
  if each(false, true) {
    pick(tab, ["Wen", who_else_her], using: :keyboard)
    expect headline(tab) == "45 relatives call Wen kimo"
  }

  for i, (width, height) in windows {
    tab.resize(width, height)
    expect_caption_to_fit(tab)
    expect tab.bounding_box(css(".tree")).height == frames[i]
  }
}

test "a double click starts a look, and doesn't end it" {
  set_time_limit(2m)
  tab = opened_in(320, 568, nothing_sung(languages: [:nuli]))
  if each(false, true) { tab.resize(1366, 768) }
  pick(tab, ["Yeva", "Oda"], using: :keyboard)
  tab.double_click(who_else_her)
  expect headline(tab) == "1 relative calls Oda keki"
}
