import json
import ../saves { nearly_finished }
import ./answers { answer }
import ./guests { guests }

// Three verses that need one word each, and two of them share a notebook.
table Goal | verse: Verse {
  dalo     | :shell
  umbo     | :song
  sili     | :plume
}

type Step = hear(Goal, Pair) | scribble(Goal, Definition) | define(Goal) | sing(Goal) | forget(Goal)

test "any play agrees with plain lists, and its save reads back" (steps: List<Step>) {
  var progress = Progress()
  var heard = List<(Language, Pair)>(), defined = Set<Word>(), sung = List<Verse>()
  for step in steps {
    match step {
      :hear(goal, pair) => {
        language = goal.verse.word.language
        progress.hear(language, pair)
        if pair.speaker != :una and not heard.has((language, pair)) { heard.push((language, pair)) }
      }
      :scribble(goal, draft) => progress.revise(goal.verse.word, draft)
      :define(goal) => {
        progress.revise(goal.verse.word, answer(goal.verse.word))
        expect progress.submit(goal.verse.word) is none
        defined.add(goal.verse.word)
      }
      :sing(goal) => {
        is_sung = progress.sing(goal.verse, guests(goal.verse)) is none
        expect is_sung == defined.has(goal.verse.word)
        if is_sung and not sung.has(goal.verse) { sung.push(goal.verse) }
      }
      :forget(goal) => {
        language = goal.verse.word.language
        progress.forget(language)
        heard.retain(it => it.0 != language)
        defined.retain(word => word.language != language)
        sung.retain(verse => verse.word.language != language)
      }
    }

    for language in Language.all {
      notebook = progress.notebook(language)
      expect notebook.heard == heard.filter(it => it.0 == language).map(it => it.1)
      expect notebook.sung == sung.filter(verse => verse.word.language == language)
      expect Word.all.filter(word => notebook.knows(word))
        == language.words().filter(word => defined.has(word))
    }
  }

  expect read_save(json.encode(progress)) == progress
}

// Each spoils the first notebook in some text, or the name that it's filed under.
table Damage       | sound: Str       | spoiled: Str {
  unknown_language | `",{"heard"`     | `ish",{"heard"`
  unknown_person   | `"heard":[]`     | `"heard":[{"speaker":"nobody","other":"una"}]`
  baby_heard       | `"heard":[]`     | `"heard":[{"speaker":"una","other":"teo"}]`
  wrong_shape      | `"heard":[]`     | `"heard":7`
  wrong_definition | `"accepted":[["` | `"accepted":[["nema",{"senses":[{"pieces":[]}]}]],"was":[["`
  foreign_draft    | `"drafts":[["`   | `"drafts":[["nema",{}],["amu",{}]],"was":[["`
  foreign_guest    | `"chosen":[]`    | `"chosen":[["shell","teo"],["milk","teo"]]`
}

test "whatever is wrong with one notebook, the others are kept" {
  save = nearly_finished()
  whole = json.decode<Progress>(save)
  for spoiled in Language.all {
    start = try save.find_bytes("[\"{spoiled.name}\",")
    var wanted = copy whole
    wanted.forget(spoiled)
    for damage in Damage.all {
      (between, rest) = save[start..].cut_text(damage.sound)
      found = try read_save("{save[..start]}{between}{damage.spoiled}{try rest}")
      for language in Language.all { expect found.notebook(language) == wanted.notebook(language) }
    }
  }
}

test "text that isn't a save isn't read" {
  for text in ["", "\{", "[]", "null", `{"notebooks":7}`] { expect read_save(text) is none }
}
