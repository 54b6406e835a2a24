import json
import ../test_helpers/saves { dalo_defined, dalo_save, finished, nearly_finished }
import ./answers { answer }
import ./guests { guests }
import ./progress { Goal, tried }
import ./verses { lullaby }

// Each spoils the first notebook in some text, or the name that it's filed under.
table Spoiling     | sound: Str      | spoiled: Str {
  unknown_language | `",{"heard"`    | `ish",{"heard"`
  unknown_number   | `},{"heard"`    | `000},{"heard"`
  unknown_person   | `"heard":[]`    | `"heard":[{"speaker":"nobody","other":"una"}]`
  baby_heard       | `"heard":[]`    | `"heard":[{"speaker":"una","other":"teo"}]`
  wrong_shape      | `"heard":[]`    | `"heard":7`
  wrong_definition | `"accepted":[[` | `"accepted":[["nema",{"senses":[{"pieces":[]}]}]],"was":[[`
  foreign_draft    | `"drafts":[[`   | `"drafts":[["nema",{}],["amu",{}]],"was":[[`
  foreign_guest    | `"chosen":[]`   | `"chosen":[["shell","teo"],["milk","teo"]]`
}

test "whatever is wrong with one notebook, the others are kept" {
  save = nearly_finished(languages: tried)
  whole = json.decode<Progress>(save)
  for spoiled in tried {
    start = try save.find_bytes("[{json.encode(spoiled)},\{\"heard")
    var wanted = copy whole
    wanted.forget(spoiled)
    not_for_this_name = if spoiled is :invented(_) {
      Spoiling.unknown_language
    } else {
      :unknown_number
    }

    for spoiling in Spoiling.all.filter(it => it != not_for_this_name) {
      (between, rest) = save[start..].cut_text(spoiling.sound)
      found = try read_save("{save[..start]}{between}{spoiling.spoiled}{try rest}")
      for language in tried { expect found.notebook(language) == wanted.notebook(language) }

      is_misfiled = spoiling is :unknown_language | :unknown_number
      loss: Loss = if is_misfiled { :unreadable_text } else { :notebook(spoiled) }
      expect found.losses == Set.of([loss])
    }
  }
}

test "text that isn't a save isn't read" {
  for text in ["", "\{", "[]", "null", `{"notebooks":7}`] { expect read_save(text) is none }
}

const sound_notebook = `{"heard":[{"speaker":"otto","other":"teo"}]}`

// What a save may have under one language's name, and what should come of that.
table Filing        | notebooks: List<Str>             | is_kept: Bool | is_named_lost: Bool | is_more_lost: Bool {
  absent            | []                               | false         | false               | false
  sound             | [sound_notebook]                 | true          | false               | false
  damaged           | ["7"]                            | false         | true                | false
  damaged_twice     | ["null", `{"sung":7}`]           | false         | true                | false
  sound_twice       | [sound_notebook, sound_notebook] | true          | false               | true
  sound_and_damaged | [sound_notebook, "7"]            | true          | false               | true
}

// Notebooks that are filed under no language's name.
table Stray | entry: Str? {
  nothing   | none
  misnamed  | `["elvish",{}]`
  numbered  | `[7,{}]`
  too_low   | `[{"invented":0},{}]`
  too_high  | `[{"invented":1000},{}]`
  unnamed   | `{}`
}

test "a save has a loss for just what was thrown away, and keeps it until that's dismissed" (
  filings: [Filing; 6],
  stray: Stray,
) {
  var entries = List<Text>()
  if stray.entry is some(entry) { entries.push(entry) }
  for i, language in tried {
    for notebook in filings[i].notebooks { entries.push("[{json.encode(language)},{notebook}]") }
  }

  var found = try read_save("\{\"notebooks\":[{entries.join(",")}]}")
  expect found.losses.has(:unreadable_text)
    == (stray != :nothing or filings.any(it => it.is_more_lost))
  for i, language in tried {
    expect (found.notebook(language) != Notebook()) == filings[i].is_kept
    expect found.losses.has(:notebook(language)) == filings[i].is_named_lost
  }

  expect read_save(json.encode(found)) == found
  found.dismiss_losses()
  expect (try read_save(json.encode(found))).losses.is_empty()
}

test "a new loss joins those that haven't been dismissed" {
  found = try read_save(`{"notebooks":[["torru",7]],"losses":[{"notebook":"ishka"}]}`)
  expect found.losses == Set.of([Loss.notebook(:ishka), :notebook(:torru)])
}

test "a damaged list of losses costs no notebook" {
  found = try read_save("\{\"notebooks\":[[\"nuli\",{sound_notebook}]],\"losses\":7}")
  expect found.losses.is_empty() and found.notebook(:nuli).heard.size == 1
}

test "an unknown last language gives Nuli, and is no loss" {
  last = each(`"elvish"`, `""`, "7", "null", "[]", `{"invented":1000}`)
  found = try read_save("\{\"last_language\":{last},\"notebooks\":[[\"torru\",{sound_notebook}]]}")
  expect found.last_language == :nuli and found.losses.is_empty()
  expect found.notebook(:torru).heard.size == 1
}

test "a known last language outlasts a damaged notebook" {
  found = try read_save(`{"last_language":"torru","notebooks":[["torru",7]]}`)
  expect found.last_language == :torru
}

test "a number's notebook starts over if it has another's word, or one more than the number has" {
  stray = each(`{"number":12,"place":0}`, `{"number":417,"place":6}`, `{"number":417,"place":-1}`)
  save =
    `{"notebooks":[[{"invented":417},{"drafts":[[{"invented":{"number":417,"place":5}},{}]]}]]}`
  expect (try read_save(save)).losses.is_empty()
  found = try read_save(save.replace(`{"number":417,"place":5}`, stray))
  expect found.losses == Set.of([Loss.notebook(:invented(417))])
}

const earlier_loss = Loss.notebook(:invented(12))

// It has every kind of part that a save can have.
fn full_save() -> Text {
  var progress = json.decode<Progress>(finished(languages: [:nuli], last: :invented(417)))
  badu = Goal.badu.verse
  for language in [Language.nuli, :invented(417)] {
    progress.hear(language, Pair { speaker: :otto, other: :teo })
  }

  progress.revise(badu.word(), answer(badu.word()))
  progress.toggle_guest(badu, :teo)
  progress.note_loss(earlier_loss)
  json.encode(progress)
}

fn new_losses(progress: Progress) -> List<Loss> {
  var found = List<Loss>()
  for loss in progress.losses {
    if loss != earlier_loss { found.push(loss) }
  }

  found
}

// Where the value that starts here ends. No text in a save has a bracket or a comma in it.
fn end_of_value(save: Str, start: Size) -> Size {
  var depth = 0
  for at in start..save.size {
    if depth == 0 and save[at] is ',' | ']' | '}' { return at }
    if save[at] is '[' | '{' { depth += 1 }
    if save[at] is ']' | '}' { depth -= 1 }
  }

  save.size
}

test "any part that's misnamed or null costs no more than leaving it out, and is told just once" {
  set_time_limit(2m)
  save = full_save()
  expect new_losses(try read_save(save)) == []
  last_language_end = try save.find_bytes(`,"notebooks"`)
  for colon in 0..save.size {
    if save[colon] != ':' { continue }
    (start, end) = (try save[..colon - 1].find_last('"'), end_of_value(save, colon + 1))
    text = "{save[..start]}{save[end..]}".replace(",,", ",").replace("\{,", "\{").replace(",}", "}")
    without = try read_save(text)
    started_over = new_losses(without).filter(loss => loss is :notebook(_))

    misnamed = "{save[..colon - 1]}z{save[colon - 1..]}"
    for damaged in [misnamed, "{save[..colon + 1]}null{save[end..]}"] {
      found = try read_save(damaged)
      told = new_losses(found)
      if end <= last_language_end and damaged.starts_with(`{"last_language":`) {
        expect told == []
      } else if damaged.contains(`"senses":null`) {
        // Unlike a list that may be empty, this has never been read as a part that's missing.
        expect told is [:notebook(_)]
        continue
      } else {
        expect told == if started_over.is_empty() { [Loss.unreadable_text] } else { started_over }
      }

      for language in tried {
        expect found.notebook(language) == without.notebook(language)
      }
    }
  }
}

test "a save from the first release is written back with the same definitions" {
  found = try read_save(dalo_save())
  expect found.losses.is_empty()
  expect json.encode(found).contains("\"drafts\":{dalo_defined},\"accepted\":{dalo_defined}")
}

test "spaces in a save are no loss, and don't hide a null" {
  spaced = full_save().replace(":", " : ").replace(",", " , ")
  expect read_save(spaced) == read_save(full_save())
  found = try read_save(spaced.replace(`"heard_when_sung" : 0`, `"heard_when_sung" : null`))
  expect new_losses(found) == [Loss.unreadable_text]
}

test "a part that's simply missing is no loss" {
  save = `{"notebooks":[["nuli",{"drafts":[["nema",{}],["dalo",{"senses":[{}]}]]}],["ishka",{}]]}`
  expect (try read_save(each("\{}", save))).losses.is_empty()
}

test "a damaged list of verses or pairs doesn't spoil the ending's number" {
  var progress = json.decode<Progress>(nearly_finished(languages: [:nuli]))
  progress.hear(:nuli, Pair { speaker: :lev, other: :runa })
  expect progress.sing(:star, guests(:star)) is none
  save = json.encode(progress)
  unheard = try read_save(save.replace(`"heard"`, `"hearz"`))
  expect unheard.notebook(:nuli).heard_by_last_verse() == 1

  var unsung = try read_save(save.replace(`"sung"`, `"sunz"`))
  unsung.hear(:nuli, Pair { speaker: :lev, other: :oda })
  for verse in lullaby(:nuli) { expect unsung.sing(verse, guests(verse)) is none }
  expect unsung.notebook(:nuli).heard_by_last_verse() == 2
}
