// Reading a save, which may be from an older version, damaged or edited by hand.
part of progress

// Returns none if the text isn't a save at all.
pub fn read_save(text: Str) -> Progress? {
  if json.try_decode<Progress>(text) is some(progress) and json.encode(progress) == text {
    progress
  } else {
    salvage(text)
  }
}

// Unlike `json.try_decode`, this doesn't skip an unknown name, or take null for an empty list.
fn is_strictly<T: Json + Owned>(text: Str) -> Bool {
  _ = json.decode_strict<T>(text) catch _ { return false }
  true
}

// Whether all of the text went into the notebook. The strict reader is slow, so it comes last. It
// takes null for an optional, but no name in a save has that word in it.
fn is_all_of(text: Str, notebook: Notebook) -> Bool {
  json.encode(notebook) == text or (not text.contains("null") and is_strictly<Notebook>(text))
}

// A save whose parts haven't been read yet.
data Shelf {
  last_language: json.RawJson?,
  notebooks: List<json.RawJson> = [],
  losses: json.RawJson?,
}

Shelf is Json

// Leaves out each notebook that's damaged or breaks a rule, and each part that's misnamed or null.
// It keeps the rest, and notes what was lost.
fn salvage(text: Str) -> Progress? {
  shelf = try json.try_decode<Shelf>(text)
  var progress = Progress()
  if not is_strictly<Shelf>(text) { progress.losses.add(:other) }
  if shelf.last_language is some(unread) {
    progress.last_language = json.try_decode<Language>(unread.text()) else :nuli
  }

  if shelf.losses is some(unread) {
    if unread.text() == "null" { progress.losses.add(:other) }
    for entry in json.try_decode<List<json.RawJson>>(unread.text()) else [] {
      progress.losses.add(json.try_decode<Loss>(entry.text()) else :other)
    }
  }

  filed =
    shelf.notebooks.filter_map(entry => json.try_decode<(Language, json.RawJson)>(entry.text()))
  if filed.size < shelf.notebooks.size { progress.losses.add(:other) }
  for (language, unread) in filed {
    notebook = json.try_decode<Notebook>(unread.text()) else continue
    if not is_written_in(notebook, language) { continue }
    progress.notebooks[language] = notebook
    if not is_all_of(unread.text(), notebook) { progress.losses.add(:other) }
  }

  for (language, _) in filed {
    if not progress.notebooks.has(language) {
      progress.losses.add(:notebook(language))
    } else if filed.count(entry => entry.0 == language) > 1 {
      // One of them was kept, so the language hasn't started over.
      progress.losses.add(:other)
    }
  }

  progress
}
