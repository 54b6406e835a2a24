import json
import test_tabs { css, open_tab }
import ./player { define, headline, open_word, pick, text_of, turn_to }
import ./rules/answers { answer }
import ./rules/guests { guests }
import ./rules/verses { lullaby }

with test_tabs

const save_key = "what-do-i-call-her"

// Every word is defined, and every verse but the last of each language is sung.
fn nearly_finished() -> Text {
  var saved = Saved {}
  for tongue in Language.all {
    edit book = saved.notebooks.get_or_insert(tongue, Notebook())
    for word in tongue.words() {
      book.revise(word, answer(word))
      expect book.submit(word) is none
    }

    for verse in lullaby(tongue).reversed()[1..] { expect book.sing(verse, guests(verse)) is none }
  }

  json.encode(saved)
}

test "a saved game is taken up where it was left" {
  tab = open_tab("/")
  tab.store(:local, save_key, nearly_finished())
  tab.reload()
  expect tab.texts(css(".leaves small")) == ["4 of 5 sung", "6 of 6 defined"]
  pick(tab, ["Bring her lulo", "Fia", "Pip", "Remy", "Lark", "Sing the verse"])
  expect text_of(tab, ".farewell p").starts_with("You learned Nuli after hearing 0 pairs.")
}

test "a save that's damaged, or has a wrong definition in it, gives a fresh game" {
  tab = open_tab("/")
  tab.store(:local, save_key, each("\{", nearly_finished().replace("older", "younger")))
  tab.reload()
  expect tab.texts(css(".leaves small")) == ["0 of 5 sung", "0 of 6 defined"]
  define(tab, :dalo)
  expect tab.count(css(".tick")) == 1
}

test "the game goes on when nothing can be saved" {
  tab = open_tab("/")
  tab.set_storage_full(true)
  pick(tab, ["Otto", "Teo"])
  expect headline(tab) == "Otto calls Teo dalo"
  define(tab, :dalo)
  expect tab.count(css(".tick")) == 1
}

test "a verse isn't sung if another tab has started its language over" {
  (first, second) = (open_tab("/"), open_tab("/"))
  define(first, :dalo)
  pick(first, ["Bring her dalo", "Lev", "Dov", "Rafe", "Teo", "Emil", "Kit", "Cal", "Finn"])
  pick(second, ["Start Nuli over", "Forget it all"])
  first.click("Sing the verse")
  expect first.texts(css(".leaves small")) == ["0 of 5 sung", "0 of 6 defined"]
  expect headline(first) == "Pick someone to speak."
}

test "random clicking never breaks the page, early or late in a game" {
  set_time_limit(3m)
  tab = open_tab("/")
  if each(false, true) {
    tab.store(:local, save_key, nearly_finished())
    tab.reload()
  } else {
    open_word(tab, :nema)
  }

  tab.run_random_steps(120)
}
