// What one tab shows, after another has changed the save.
import test_tabs { BrowserTab, css, open_tab }
import ./test_helpers/player { define, pick }
import ./test_helpers/saves { opened_with, played }
import ./test_helpers/shown { headline, tallies, text_of, who_is_brought, who_is_tagged }

with test_tabs

// Two verses are left to sing: one for Una's keki, and one for her lulo, who are Fia, Pip, Remy and
// Lark.
fn two_tabs() -> (BrowserTab, BrowserTab) {
  first = opened_with(played(verses_left: 2))
  first.click("Mute")
  (first, open_tab("/"))
}

test "a tab stops asking for guests who have come in another tab" {
  (first, second) = two_tabs()
  first.click("Bring her lulo")
  pick(second, ["Bring her lulo", "Fia", "Pip", "Remy", "Lark", "Sing the verse"], using: :keyboard)
  expect headline(first) == "Pick someone to speak."
}

test "a tab doesn't say that Otto has no word for Teo, once another has started over" {
  (first, second) = two_tabs()
  pick(first, ["Otto", "Teo"], using: :keyboard)
  pick(second, ["Start Nuli over", "Forget it all"])
  expect headline(first) == "Pick someone to speak."
}

type Errand = ask | gather | bring_a_stranger | bring_too_few | sing
type Meddling = ask | choose_pip | toggle_gus | sing | start_over

const lulo: List<Str> = ["Fia", "Pip", "Remy", "Lark"]

fn sing_for_lulo(tab: BrowserTab) {
  tab.click("Bring her lulo")
  brought = who_is_brought(tab)
  for name in lulo + ["Gus"] {
    if brought.has(name) != lulo.has(name) { pick(tab, [name], using: :keyboard) }
  }

  tab.click("Sing the verse")
}

// Holds the caption to what the tree and the lullaby show.
fn expect_true_caption(tab: BrowserTab) {
  (said, detail) = (headline(tab), text_of(tab, ".detail"))
  brought = who_is_brought(tab)
  expect not said.contains("has no word")
  if said.starts_with("Bring everyone") {
    expect text_of(tab, ".verse[aria-current=true] .errand").starts_with("lulo: anyone who")
  }

  if detail.starts_with("Gus isn’t") { expect brought.has("Gus") }
  if detail.starts_with("Everyone here belongs") {
    expect brought.all(name => lulo.has(name)) and detail.contains("but {4 - brought.size} more")
  }

  if tab.count(css(".lyrics")) > 0 { expect tab.count(css(".sung[aria-current=true]")) == 1 }
}

test "whatever two tabs do, the caption stays true" {
  set_time_limit(2m)
  (errand, meddling) = (each(Errand.all), each(Meddling.all))
  (first, second) = two_tabs()
  match errand {
    :ask => pick(first, ["Otto", "Teo"], using: :keyboard)
    :gather => first.click("Bring her lulo")
    :bring_a_stranger => pick(first, ["Bring her lulo", "Gus", "Sing the verse"], using: :keyboard)
    :bring_too_few => pick(first, ["Bring her lulo", "Fia", "Sing the verse"], using: :keyboard)
    :sing => sing_for_lulo(first)
  }

  before = text_of(first, ".says")
  match meddling {
    :ask => pick(second, ["Bea", "Zia"], using: :keyboard)
    :choose_pip => if errand != :sing { pick(second, ["Bring her lulo", "Pip"], using: :keyboard) }
    :toggle_gus => if errand != :sing { pick(second, ["Bring her lulo", "Gus"], using: :keyboard) }
    :sing => if errand != :sing { sing_for_lulo(second) }
    :start_over => pick(second, ["Start Nuli over", "Forget it all"])
  }

  expect_true_caption(first)

  // What's still true stays, so that one tab doesn't interrupt the other for nothing.
  if meddling == :ask { expect text_of(first, ".says") == before }
}

test "a verse isn't sung if another tab has started its language over" {
  (first, second) = (open_tab("/"), open_tab("/"))
  define(first, :dalo)
  pick(first, ["Bring her dalo", "Lev", "Dov", "Rafe", "Teo", "Emil", "Kit", "Cal", "Finn"])
  pick(second, ["Start Nuli over", "Forget it all"])
  expect headline(first) == "Pick someone to speak." and first.count(css(".brought")) == 0
  expect tallies(first) == ["0 of 5 sung", "0 of 6 defined"]
}

test "two tabs in different languages each hear and forget in their own" {
  (nuli, sevani) = (open_tab("/"), open_tab("/"))
  sevani.click("Sevani")
  pick(nuli, ["Otto", "Teo"])
  pick(sevani, ["Otto", "Hana"])
  pick(nuli, ["Kit"])
  expect who_is_tagged(nuli) == ["Teo", "Kit"]
  expect who_is_tagged(sevani) == ["Hana"]

  pick(nuli, ["Start Nuli over", "Forget it all", "Otto"])
  expect nuli.count(css(".tag")) == 0
  expect sevani.texts(css(".tag")) == ["vetu"]
}
