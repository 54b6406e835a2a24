// Playing an invented language through the page.
import test_tabs { BrowserTab, css, open_tab }
import ./rules/family { Pair, Person, all_pairs, baby }
import ./rules/guests { guests }
import ./rules/language { Language, inherited_languages }
import ./rules/verses { lullaby }
import ./test_helpers/player { define, more, open_number, open_word, pick, sing, turn_to }
import ./test_helpers/saves { finished, nearly_finished, opened_with }
import ./test_helpers/shown { headline, text_of, who_is_tagged }

with test_tabs

const no_417 = Language.invented(417)

test "a number can be played from start to finish, and Una gives none of its verses away" {
  set_time_limit(4m)
  language = each(Language.invented(1), no_417, Language.invented(999))
  tab = open_tab("/")
  open_number(tab, language.label().replace("No. ", ""))
  for word in language.words() { define(tab, word) }
  for verse in lullaby(language) {
    guest = guests(verse)[0].label
    tab.press("escape")
    pick(tab, ["Una", guest], using: :keyboard)
    expect headline(tab) == "Una has no word for {guest} yet."
    sing(tab, verse)
  }

  expect tab.count(css(".guest")) == 45 and tab.count(css(".charm.lit")) == language.words().size
  expect tab.texts(css(".farewell p")) == ["You learned {language.label()} after hearing 0 pairs."]
  expect tab.texts(css(".farewell button")) == ["Sing it through", "Another language"]
  tab.click("Another language")
  expect text_of(tab, more).starts_with("No. ") and text_of(tab, more) != language.label()
  expect tab.count(css(".guest")) == 0 and tab.count(css(".start-over")) == 0
  expect tab.browser_messages() == []
}

test "once all four are finished, each of their endings offers another language" {
  set_time_limit(2m)
  tab = opened_with(finished(languages: inherited_languages + [no_417], last: no_417))
  pick(tab, ["Otto", "Teo"], using: :keyboard)
  expect text_of(tab, ".farewell p") == "You learned No. 417 after hearing 0 pairs."
  for language in inherited_languages {
    tab.click(language.label())
    expect tab.is_visible("That was the last of the four. Good night.")
    expect tab.texts(css(".farewell button")) == ["Sing it through", "Another language"]
  }

  tab.click("Another language")
  expect text_of(tab, more).starts_with("No. ") and tab.count(css(".start-over")) == 0
}

test "while one of the four is unfinished, their endings offer that one" {
  tab = opened_with(finished(languages: [:nuli, :sevani, :ishka, no_417]))
  expect tab.texts(css(".farewell button")) == ["Sing it through", "Learn Torru"]
}

test "No. 417 has its own preface, verses and hints" {
  set_time_limit(2m)
  tab = open_tab("/")
  open_number(tab, "417")
  expect text_of(tab, ".preface").contains("Una’s cousins made this language up")
  expect tab.texts(css(".verse:nth-child(2) .line"))
    == ["Your vanu bring a castle small", "to make their badu queen of all."]
  expect tab.texts(css(".errand"))[..2] == ["Define badu", "Define vanu and badu"]

  tab.click(css(".verse:nth-child(3) .word", text: "yeso"))
  tab.click("A saying")
  expect text_of(tab, ".hint") == "Una’s cousin says, Mind the generation, the link and the side."
  open_word(tab, no_417.words()[1])
  tab.click("A saying")
  expect text_of(tab, ".hint q") == "Mind the generation and the link."
  tab.click("An example")
  expect headline(tab) == "Runa calls Oda vanu"
  expect tab.texts(css(".bubble text")) == ["vanu"]
  tab.click("A near miss")
  expect text_of(tab, ".hint")
    == "Runa calls Oda vanu, but Cora calls Oda sadu. The only difference is Generation."

  pick(tab, ["1 above", "Check"])
  expect text_of(tab, ".mistake")
    == "Not quite. Hal calls Oda badu, but your definition makes her vanu."
}

// Every speaker's word for everyone else, as the tree shows it once they've all been learned.
fn expect_all_terms(tab: BrowserTab, language: Language) {
  for speaker in Person.all {
    tab.press("escape")
    tab.press_in(speaker.label, "enter")
    (names, tags) = (who_is_tagged(tab), tab.texts(css(".tag")))
    expect Set.of(List.filled_by(names.size, i => "{names[i]} {tags[i]}")) == Set.of(
      all_pairs()
        .filter(pair => pair.speaker == speaker)
        .map(pair => "{pair.other.label} {language.term(pair).spelling()}")
    )
  }
}

// The page runs as JavaScript, and what it's compared with here is worked out natively.
test "No. 417 is the same in a fresh browser, and after No. 5 and Torru" {
  set_time_limit(3m)
  is_fresh = each(true, false)
  earlier: List<Language> = if is_fresh { [] } else { [:invented(5), :torru] }
  tab = opened_with(finished(languages: earlier + [no_417]))
  if not is_fresh {
    open_number(tab, "5")
    pick(tab, ["Otto", "Teo", "Torru", "Otto", "Teo"], using: :keyboard)
  }

  open_number(tab, "417")
  expect tab.texts(css(".verse .line"))
    == lullaby(no_417).flat_map(verse => verse.lines()).map(line => line.replace("*", ""))
  turn_to(tab, "Notebook")
  expect tab.texts(css(".words .word")) == ["badu", "vanu", "yeso", "pano", "nevo", "sadu"]
  expect_all_terms(tab, no_417)
}

test "random clicking never breaks an invented language" {
  set_time_limit(3m)
  tab = opened_with(nearly_finished(languages: [no_417], last: no_417))
  tab.run_random_steps(80)
}
