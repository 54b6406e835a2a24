import ../answers { defined_by, knowing }
import ../family { Pair, Person }
import ../guests { guests }
import ../language { Language, Word }
import ../progress { Loss, Progress }
import ../verses { Verse }

test "two tabs' drafts and guests are joined, but of two drafts of one word the saved one stays" {
  (female, male) = (defined_by([[:sex(:female)]]), defined_by([[:sex(:male)]]))
  var base = knowing([:dalo])
  for person in [Person.lev, :dov] { base.toggle_guest(:shell, person) }

  var saved = copy base, unsaved = copy base
  saved.revise(:nema, female)
  for person in [Person.lev, :teo] { saved.toggle_guest(:shell, person) }
  word = each(Word.keki, :nema)
  unsaved.revise(word, male)
  for person in [Person.dov, :kit] { unsaved.toggle_guest(:shell, person) }

  expect saved.join(base, unsaved) == (word == :keki)
  expect saved.draft(:nema) == female and (saved.draft(:keki) == male) == (word == :keki)
  expect saved.chosen == Set.of([(Verse.shell, Person.teo), (:shell, :kit)])
}

test "a join keeps the number of pairs that had been heard by the verse, whichever tab sang it" {
  base = knowing([:dalo])
  var singer = copy base, asker = copy base
  singer.hear(Pair { speaker: :lev, other: :runa })
  expect singer.sing(:shell, guests(:shell)) is none
  for other in [Person.oda, :teo, :kit] { asker.hear(Pair { speaker: :lev, other }) }

  (saved, unsaved) = each((singer, asker), (asker, singer))
  var joined = saved
  expect joined.join(base, unsaved) and joined.heard.size == 4 and joined.heard_by_last_verse() == 1
}

test "a join keeps an unsaved OK and choice of language, unless another was saved" {
  var base = Progress()
  base.note_loss(:unreadable_text)
  var saved = copy base, unsaved = copy base
  saved.note_loss(:notebook(:torru))
  saved.choose(each(Language.nuli, :ishka))
  unsaved.dismiss_losses()
  unsaved.choose(:sevani)

  wanted: Language = if saved.last_language == :nuli { :sevani } else { :ishka }
  saved.join(base, unsaved)
  expect saved.last_language == wanted and saved.losses == Set.of([Loss.notebook(:torru)])
}
