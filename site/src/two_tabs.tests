// What one tab says, after another has changed the notebook that it was speaking of.
import test_tabs { BrowserTab, open_tab }
import ./player { headline, pick }
import ./saves { nearly_finished, opened_with }

with test_tabs

fn choose(tab: BrowserTab, names: [Str]) {
  for name in names { tab.press_in(name, "enter") }
}

// In each, only the verse for Fia, Pip, Remy and Lark is left to sing.
fn two_tabs() -> (BrowserTab, BrowserTab) {
  first = opened_with(nearly_finished())
  first.click("Mute")
  (first, open_tab("/"))
}

test "a tab stops asking for guests who have come in another tab" {
  (first, second) = two_tabs()
  first.click("Bring her lulo")
  choose(second, ["Bring her lulo", "Fia", "Pip", "Remy", "Lark", "Sing the verse"])
  expect headline(first) == "Pick someone to speak."
}

test "a tab doesn't say that Otto has no word for Teo, once another has started over" {
  (first, second) = two_tabs()
  choose(first, ["Otto", "Teo"])
  pick(second, ["Start Nuli over", "Forget it all"])
  expect headline(first) == "Pick someone to speak."
}
