import test_tabs { css, open_tab }
import ./test_helpers/player { pick }
import ./test_helpers/saves { nearly_finished, opened_with }
import ./test_helpers/shown { headline, text_of, who_is_picked }

with test_tabs

test "the tree shows all 46 relatives, with their ages" {
  tab = open_tab("/")
  expect tab.count(css(".relative")) == 46
  expect tab.texts(css("#person-zia text")) == ["29", "Zia"]
}

test "picking two people says what the first calls the second, and how they're related" {
  tab = open_tab("/")
  tab.click("Lena")
  expect headline(tab) == "What does Lena call…"
  tab.click("Zia")
  expect headline(tab) == "Lena calls Zia nema"
  expect tab.is_visible("Zia is her mother’s sister.")
  expect tab.texts(css(".traits dd"))
    == ["1 above", "two sisters", "mother’s", "female", "younger", "same sex"]
  expect tab.texts(css(".bubble text")) == ["nema"]
  expect tab.attribute(css(".thread"), "d") == "M 114 500 V 454 H 210 V 364 H 242 V 318 H 434 V 364"

  tab.click("Ask the other way")
  expect headline(tab) == "Zia calls Lena lulo"
}

test "the speaker stays, and the tree shows only that speaker's answers" {
  tab = open_tab("/")
  pick(tab, ["Joss", "Dov", "Bea", "Lena"])
  expect tab.texts(css(".tag")) == ["dalo", "keki", "pimi"]
  expect tab.texts(css("#person-bea .tag")) == ["pimi"]

  tab.click("New speaker")
  tab.click("Bea")
  expect tab.texts(css(".tag")) == []

  tab.reload()
  tab.click("Joss")
  expect tab.texts(css(".tag")) == ["dalo", "keki", "pimi"]
}

test "a speaker is let go by a second click, or by Escape" {
  tab = open_tab("/")
  tab.click("Joss")
  tab.click("Joss")
  expect headline(tab) == "Pick someone to speak."
  tab.press_in("Joss", "enter")
  tab.press_in("Dov", "space")
  expect headline(tab) == "Joss calls Dov dalo"
  tab.press("escape")
  expect headline(tab) == "Pick someone to speak."
}

test "the baby can be asked about, but can't answer" {
  tab = open_tab("/")
  tab.click("Mira")
  tab.click("Una")
  expect headline(tab) == "Mira calls Una lulo"
  expect not tab.is_visible("Ask the other way")

  tab.click("New speaker")
  tab.click("Una")
  tab.click("Mira")
  expect headline(tab) == "Una has no word for Mira yet."
  expect tab.texts(css(".tag")) == []
}

test "the tree marks the pair, the speaker's row, and who is speaking" {
  tab = open_tab("/")
  pick(tab, ["Lena", "Rafe"])
  expect who_is_picked(tab) == ["Rafe", "Lena"]
  expect tab.count(css(".band.own")) == 1
  expect tab.bounding_box(css(".band.own")).overlaps(tab.bounding_box("Eve"))
  expect tab.attribute(css("g:has(> .bubble)"), "transform") == "translate(114 470)"
}

test "women are in circles and men in squares, as the help says" {
  tab = open_tab("/")
  expect tab.attribute(css("#person-zia .backdrop"), "rx") == "23"
  expect tab.attribute(css("#person-kit .backdrop"), "rx") == "6"
}

test "nothing in the tree gives away the baby's word for someone until its verse is sung" {
  tab = opened_with(nearly_finished())
  clues = css("#person-fia[data-hue], #person-fia .tag, #person-fia.previewed")
  pick(tab, ["Una", "Fia"])
  expect tab.texts(css(".bubble text")) == ["z z z"] and tab.count(css(".bubble[data-hue]")) == 0
  expect tab.attribute("Fia", "aria-description") == "female, aged 11" and tab.count(clues) == 0

  tab.click("Bring her lulo")
  expect tab.attribute("Fia", "aria-description") == "female, aged 11" and tab.count(clues) == 0

  pick(tab, ["Not now", "Otto", "Teo", "Bring her lulo"])
  pick(tab, ["Fia", "Pip", "Remy", "Lark", "Sing the verse", "Una", "Fia"])
  expect tab.texts(css(".bubble text")) == ["lulo"] and tab.count(css(".bubble[data-hue]")) == 1
  expect tab.attribute("Fia", "aria-description") == "female, aged 11, called lulo"
  expect tab.count(clues) == 2

  // Asking her taught the player nothing, so it isn't counted.
  expect text_of(tab, ".farewell p").starts_with("You learned Nuli after hearing 1 pair.")
}
