import json
import ./answers { answer }
import ./coinage { Coinage }
import ./guests { guests }
import ./language { inherited_languages }

// Verses that need one word each. Some share a notebook, and two have the same place in theirs.
pub table Goal | verse: Verse {
  dalo         | :shell
  umbo         | :song
  sili         | :plume
  badu         | :invented(Coinage { number: 417, place: 0 })
  sadu         | :invented(Coinage { number: 417, place: 5 })
  yoma         | :invented(Coinage { number: 12, place: 0 })
}

pub const tried: List<Language> = inherited_languages + [:invented(12), :invented(417)]

type Step = hear(Goal, Pair) | scribble(Goal, Definition) | define(Goal) | sing(Goal) | forget(Goal)

test "any play agrees with plain lists, and its save reads back" (steps: List<Step>) {
  var progress = Progress()
  var heard = List<(Language, Pair)>(), defined = Set<Word>(), sung = List<Verse>()
  for step in steps {
    match step {
      :hear(goal, pair) => {
        language = goal.verse.language()
        progress.hear(language, pair)
        if pair.speaker != :una and not heard.has((language, pair)) { heard.push((language, pair)) }
      }
      :scribble(goal, draft) => progress.revise(goal.verse.word(), draft)
      :define(goal) => {
        progress.revise(goal.verse.word(), answer(goal.verse.word()))
        expect progress.submit(goal.verse.word()) is none
        defined.add(goal.verse.word())
      }
      :sing(goal) => {
        is_sung = progress.sing(goal.verse, guests(goal.verse)) is none
        expect is_sung == defined.has(goal.verse.word())
        if is_sung and not sung.has(goal.verse) { sung.push(goal.verse) }
      }
      :forget(goal) => {
        language = goal.verse.language()
        progress.forget(language)
        heard.retain(it => it.0 != language)
        defined.retain(word => word.language() != language)
        sung.retain(verse => verse.language() != language)
      }
    }

    for language in tried {
      notebook = progress.notebook(language)
      expect notebook.heard == heard.filter(it => it.0 == language).map(it => it.1)
      expect notebook.sung == sung.filter(verse => verse.language() == language)
      expect tried.flat_map(it => it.words()).filter(word => notebook.knows(word))
        == language.words().filter(word => defined.has(word))
    }
  }

  expect read_save(json.encode(progress)) == progress
}
