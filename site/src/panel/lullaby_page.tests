import test_tabs { BrowserTab, css, open_tab }
import ../rules/language { Word }
import ../test_helpers/player { define, pick, turn_to }
import ../test_helpers/shown { headline, tallies, text_of, who_is_brought }

with test_tabs

const cousins: List<Str> = [
  "Gus", "Lena", "Joss", "Bea", "Ash", "Tess", "Otto", "Ida", "Suvi", "Nils", "Eve",
]

fn ready_for_keki() -> BrowserTab {
  tab = open_tab("/")
  define(tab, :keki)
  define(tab, :pimi)
  tab.click("Bring her keki")
  tab
}

test "a verse asks for its words before its guests" {
  tab = open_tab("/")
  expect tab.texts(css(".verse:first-child .line"))
    == ["Your nema come, and bring a light", "to watch their lulo through the night."]
  define(tab, :nema)
  turn_to(tab, "Lullaby")
  expect tab.texts(css(".errand"))
    == ["Define lulo", "Define dalo", "Define umbo", "Define keki and pimi", "Define lulo"]
  tab.click("Define dalo")
  expect tab.is_visible("Who is my dalo?")
  define(tab, :lulo)
  turn_to(tab, "Lullaby")
  expect tab.texts(css(".errand .primary")) == ["Bring her nema", "Bring her lulo"]
  expect tallies(tab) == ["0 of 5 sung", "2 of 6 defined"]
}

test "a verse is sung only with exactly the right guests" {
  set_time_limit(2m)
  tab = ready_for_keki()
  expect tab.is_disabled("Sing the verse")
  expect text_of(tab, ".verse[aria-current=true] .errand")
    == "keki: anyone who is in my generation, and older than me."
  pick(tab, cousins[2..])
  tab.click("Fia")
  expect text_of(tab, ".detail") == "You’ve chosen 10 relatives."
  tab.click("Sing the verse")
  expect text_of(tab, ".detail") == "Fia isn’t her keki. Pick her again to send her back."
  expect tab.texts(css(".traits dd")).first() == "1 below"

  pick(tab, ["Fia", "Sing the verse"])
  expect text_of(tab, ".detail") == "Everyone here belongs, but 2 more are still to come."
  pick(tab, ["Gus", "Lena", "Sing the verse"])
  expect text_of(tab, ".lyrics .line")
    == "Your keki come, and bring a boat to set their pimi’s dreams afloat."
  expect text_of(tab, ".sung .errand")
    == "Gus, Lena, Joss, Bea, Ash, Tess, Otto, Ida, Suvi, Nils and Eve came."
  expect tallies(tab).first() == "1 of 5 sung"

  pick(tab, ["Una", "Otto"])
  expect headline(tab) == "Una will call Otto keki"
  tab.click("Fia")
  expect headline(tab) == "Una has no word for Fia yet."
}

test "a gathering that's broken off for a question keeps its guests" {
  tab = ready_for_keki()
  pick(tab, ["Ash", "Ida", "Not now", "Ida", "Otto"])
  expect headline(tab) == "Ida calls Otto keki"
  expect tab.count(css(".brought")) == 0
  tab.click("Bring her keki")
  expect who_is_brought(tab) == ["Ash", "Ida"]
}

test "a verse says that one guest is still to come, and Una can't be asked who" {
  set_time_limit(2m)
  tab = open_tab("/")
  for word in [Word.nema, :lulo] { define(tab, word) }
  turn_to(tab, "Lullaby")
  pick(tab, ["Bring her lulo", "Fia", "Pip", "Remy", "Sing the verse"])
  expect text_of(tab, ".detail") == "Everyone here belongs, but 1 more is still to come."
  pick(tab, ["Not now", "Una"])
  expect tab.texts(css(".says p"))
    == ["Una can’t talk yet.", "She has only the words that have been sung to her."]
  expect tab.texts(css(".caption button")) == ["New speaker"]
}

test "the guests who were chosen for a verse are still chosen after a reload" {
  tab = ready_for_keki()
  pick(tab, ["Ash", "Ida"], using: :keyboard)
  tab.reload()
  tab.click("Bring her keki")
  expect who_is_brought(tab) == ["Ash", "Ida"]
}

test "someone chosen for one verse, who then comes with another, is no longer in the way" {
  set_time_limit(2m)
  tab = ready_for_keki()
  pick(tab, cousins)
  tab.click("Fia")
  define(tab, :nema)
  define(tab, :lulo)
  turn_to(tab, "Lullaby")
  pick(tab, ["Bring her lulo", "Fia", "Pip", "Remy", "Lark", "Sing the verse", "Bring her keki"])
  expect tab.is_disabled("Fia") and tab.is_disabled("Una")
  tab.click("Sing the verse")
  expect tab.count(css(".sung")) == 2
}

test "a verse that's been sung seats its guests on the rug, and lights its charm" {
  tab = open_tab("/")
  expect tab.is_visible("Nobody has come to the cradle yet.")
  define(tab, :nema)
  define(tab, :lulo)
  turn_to(tab, "Lullaby")
  pick(tab, ["Bring her lulo", "Fia", "Pip", "Remy", "Lark", "Sing the verse"])
  expect tab.count(css(".guest.walking")) == 4

  tab.reload()
  expect not tab.is_visible("Nobody has come to the cradle yet.")
  expect tab.count(css(".guest")) == 4 and tab.count(css(".walking")) == 0
  for name in ["fia", "pip", "remy", "lark"] { expect tab.count(css("[data-person={name}]")) == 1 }
  expect tab.count(css(".lit")) == 1
  expect tab.attribute(css(".lit"), "data-hue") == tab.attribute(css(".verse.sung"), "data-hue")
}

test "starting over forgets one language, and only once that's confirmed" {
  tab = open_tab("/")
  define(tab, :dalo)
  tab.click("Sevani")
  define(tab, :gawa)
  turn_to(tab, "Lullaby")
  tab.click("Start Sevani over")
  tab.press("escape")
  expect tallies(tab).last() == "1 of 7 defined"
  pick(tab, ["Start Sevani over", "Forget it all"])
  expect tallies(tab).last() == "0 of 7 defined"
  tab.click("Nuli")
  expect tallies(tab).last() == "1 of 6 defined"
}

test "starting over also forgets who had been chosen for a verse" {
  tab = open_tab("/")
  define(tab, :dalo)
  pick(tab, ["Bring her dalo", "Teo"])
  expect tab.count(css(".brought")) == 1
  pick(tab, ["Start Nuli over", "Forget it all"])
  define(tab, :dalo)
  tab.click("Bring her dalo")
  expect tab.count(css(".brought")) == 0
}
