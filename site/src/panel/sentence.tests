import json
import random
import test_tabs { BrowserTab, css, open_tab }
import ../rules/answers { answer, inherited_words }
import ../rules/definition { Definition, Meaning, all_pieces }
import ../rules/language { Language, inherited_languages }
import ../rules/progress { Progress }
import ../test_helpers/player { open_word, pick }
import ../test_helpers/saves { opened_in }
import ../test_helpers/shown { text_of }
import ../test_helpers/sight { is_within, windows }
import ../wording { piece_label }

with test_tabs

fn is_in_box(tab: BrowserTab, selector: Str) -> Bool {
  is_within(tab.bounding_box(css(selector)), tab.bounding_box(css(".sentence")))
}

test "each of mido's meanings can be read whole while it's open" {
  tab = open_tab("/")
  tab.resize(1366, 768)
  pick(tab, ["Ishka", "Define mido", "2+ above", "same", "2+ below", "a marriage"])
  pick(tab, ["Another meaning", "2+ above", "same", "2+ below"])
  pick(tab, ["sister & brother", "mother’s", "neither"])
  expect text_of(tab, "#meaning-1")
    == "also anyone who is in my generation or two or more generations from mine, and linked by a sister and brother, and not on my father’s side."
  expect is_in_box(tab, "#meaning-1")

  tab.click("Meaning 1")
  expect text_of(tab, "#meaning-0").ends_with("linked only by marriage;")
    and is_in_box(tab, "#meaning-0")
  tab.click("Check")
  expect tab.count(css(".tick")) == 1
}

test "every meaning of every right definition can be read whole as it's opened" {
  set_time_limit(2m)
  var saved = Progress()
  for word in inherited_words { saved.revise(word, answer(word)) }
  (width, height) = each((1366, 768), (390, 800))
  tab = opened_in(width, height, json.encode(saved))
  for language in inherited_languages {
    tab.click(language.label())
    for word in language.words() {
      open_word(tab, word)
      expect is_in_box(tab, "#meaning-0")
      for i in 1..answer(word).meanings.size {
        tab.click("Meaning {i + 1}")
        expect is_in_box(tab, "#meaning-{i}")
      }
    }
  }
}

test "on a phone with a touch screen, the box is on the screen as a word is opened" {
  tab = opened_in(390, 800, pointer: :finger)
  pick(tab, ["Ishka", "Define mido", "Another meaning"])
  box = tab.bounding_box(css(".sentence"))
  expect box.y + box.height <= 800.0
}

// A draft of nema with three long meanings, which no window has room for.
fn long_draft() -> Text {
  wordy = answer(:mido).meanings[1].pieces + [:sex(:male), :age(:older), :likeness(:unlike)]
  var saved = Progress()
  saved.revise(:nema, Definition { meanings: List.filled(3, Meaning { pieces: wordy }) })
  json.encode(saved)
}

fn expect_true_arrows(tab: BrowserTab) {
  (box, lines) = (tab.bounding_box(css(".sentence")), tab.bounding_boxes(css(".sentence p")))
  expect tab.is_visible("More above") == lines.any(line => line.y < box.y - 1.0)
  expect tab.is_visible("More below")
    == lines.any(line => line.y + line.height > box.y + box.height + 1.0)
}

test "whatever piece is pressed, the word that it changes is in the box, and no piece moves" {
  set_time_limit(2m)
  (width, height) = each((1366, 768), (1280, 600), (320, 568))
  tab = opened_in(width, height, long_draft())
  open_word(tab, :nema)
  var rng = random.new(u64(width))
  for open in [2, 0, 1] {
    tab.click("Meaning {open + 1}")
    terms = css("#meaning-{open} .term")
    expect is_within(tab.bounding_boxes(terms)[0], tab.bounding_box(css(".sentence")))
    for _ in 0..6 {
      label = piece_label(all_pieces[rng.below(all_pieces.size)])
      tab.hover(label)
      (before, places) = (tab.texts(terms), tab.bounding_boxes(css(".piece")))
      tab.click(label)
      expect tab.bounding_boxes(css(".piece")) == places

      (after, box) = (tab.texts(terms), tab.bounding_box(css(".sentence")))
      var changed = 0
      while after[changed] == before[changed] { changed += 1 }
      expect is_within(tab.bounding_boxes(terms)[changed], box)
      if tab.bounding_box(css("#meaning-{open}")).height <= box.height {
        expect is_in_box(tab, "#meaning-{open}")
      }

      expect_true_arrows(tab)
    }
  }
}

test "in any window, the box shows when it has more, and its arrows lead to every word" {
  set_time_limit(3m)
  tab = opened_in(1366, 768, long_draft())
  open_word(tab, :nema)
  for (width, height) in windows {
    tab.resize(width, height)
    expect_true_arrows(tab)
    var unseen = Set.of(List.filled_by(tab.count(css(".term")), i => i))
    for _ in 0..20 {
      box = tab.bounding_box(css(".sentence"))
      for i, term in tab.bounding_boxes(css(".term")) {
        if is_within(term, box) { unseen.swap_remove(i) }
      }

      if not tab.is_visible("More below") { break }
      tab.click("More below")
    }

    expect unseen.is_empty()
    expect_true_arrows(tab)
  }
}

test "the box goes back by its arrow or the wheel, and has no arrows once all of it fits" {
  tab = opened_in(1366, 768, long_draft())
  open_word(tab, :nema)
  pick(tab, ["More below", "More above"])
  expect is_in_box(tab, "#meaning-0 .word") and not tab.is_visible("More above")
  tab.scroll_by(css(".sentence"), 0.0, 1000.0)
  expect tab.is_visible("More above") and not tab.is_visible("More below")
  pick(tab, ["Remove", "Remove", "Clear"])
  expect not tab.is_visible("More above") and not tab.is_visible("More below")
}
