// Reading a save, which may be from an older version, damaged or edited by hand.
part of progress

// Returns none if the text isn't a save at all.
pub fn read_save(text: Str) -> Progress? {
  if json.try_decode<Progress>(text) is some(progress) and json.encode(progress) == text {
    progress
  } else {
    salvage(text)
  }
}

// What can be wrong with a save that's still worth reading.
type Damage =
  | misnamed_or_null_part
  | unknown_loss
  | notebook_of_no_language
  | notebook_filed_twice
  | no_sound_notebook(Language)

// The player is told a language's name only if it has started over.
fn Progress.note_damage(edit self, damage: Damage) {
  match damage {
    :no_sound_notebook(language) => @note_loss(:notebook(language))
    else => @note_loss(:unreadable_text)
  }
}

// A save whose parts haven't been read yet.
data Shelf {
  last_language: json.RawJson?,
  notebooks: List<json.RawJson> = [],
  losses: json.RawJson?,
}

Shelf is Json

// Keeps all that can be read and breaks no rule, and notes what was left out.
fn salvage(text: Str) -> Progress? {
  shelf = try json.try_decode<Shelf>(text)
  var progress = Progress()
  if not is_strictly<Shelf>(text) or is_null(shelf.losses) {
    progress.note_damage(:misnamed_or_null_part)
  }

  if shelf.last_language is some(unread) {
    progress.last_language = json.try_decode<Language>(unread.text()) else :nuli
  }

  if shelf.losses is some(unread) { progress.salvage_losses(unread) }
  progress.salvage_notebooks(shelf.notebooks)
  progress
}

fn Progress.salvage_losses(edit self, unread: json.RawJson) {
  for entry in json.try_decode<List<json.RawJson>>(unread.text()) else [] {
    match json.try_decode<Loss>(entry.text()) {
      some(loss) => @note_loss(loss)
      none => @note_damage(:unknown_loss)
    }
  }
}

fn Progress.salvage_notebooks(edit self, entries: [json.RawJson]) {
  filed = entries.filter_map(entry => json.try_decode<(Language, json.RawJson)>(entry.text()))
  if filed.size < entries.size { @note_damage(:notebook_of_no_language) }
  for (language, unread) in filed {
    notebook = json.try_decode<Notebook>(unread.text()) else continue
    if not is_written_in(notebook, language) { continue }
    @notebooks[language] = notebook
    if not is_read_whole(unread.text(), notebook) { @note_damage(:misnamed_or_null_part) }
  }

  for (language, _) in filed {
    if not @notebooks.has(language) {
      @note_damage(:no_sound_notebook(language))
    } else if filed.count(entry => entry.0 == language) > 1 {
      @note_damage(:notebook_filed_twice)
    }
  }
}

// Whether all of the text went into the notebook. The strict reader is slow, so it comes last.
fn is_read_whole(text: Str, notebook: Notebook) -> Bool {
  json.encode(notebook) == text or (not has_null_optional(text) and is_strictly<Notebook>(text))
}

// Unlike `json.try_decode`, this doesn't skip an unknown name, or take null for an empty list.
fn is_strictly<T: Json + Owned>(text: Str) -> Bool {
  _ = json.decode_strict<T>(text) catch _ { return false }
  true
}

// The parts of a Notebook for which even the strict reader takes null, though no save writes it.
data Optionals { heard_when_sung: json.RawJson? }
Optionals is Json

fn has_null_optional(notebook: Str) -> Bool {
  is_null(json.try_decode<Optionals>(notebook)?.heard_when_sung)
}

fn is_null(part: json.RawJson?) -> Bool { part?.text() == "null" }
