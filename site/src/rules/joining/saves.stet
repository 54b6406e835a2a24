// Joining the play that a tab couldn't save to what another tab has saved. It starts here, and goes
// on to notebooks.stet for each language.
part of progress

// Takes in the play that a tab couldn't save. Both games were `base` before that.
pub fn Progress.join(edit self, base: Progress, unsaved: Progress) {
  spec saved = old self

  claim every it: Language {
    if unsaved.notebooks.has(it) {
      is_joined(it, self, saved.notebook(it), base.notebook(it), unsaved.notebook(it))
    } else {
      identical(@notebook(it), saved.notebook(it))
    }
  }

  // A loss stays on record unless one of the tabs has dismissed it.
  claim every loss: Loss {
    if saved.losses.has(loss) or unsaved.losses.has(loss) {
      @losses.has(loss)
        or (base.losses.has(loss) and saved.losses.has(loss) != unsaved.losses.has(loss))
    }
  }

  if @last_language == base.last_language { @last_language = unsaved.last_language }
  join_set(edit @losses, base.losses, unsaved.losses)
  spec losses = @losses
  for language, notebook in unsaved.notebooks {
    invariant every loss in losses { @losses.has(loss) }
    invariant every it: Language {
      if unsaved.notebooks.has(it) and not _rest.has(it) {
        is_joined(it, self, saved.notebook(it), base.notebook(it), unsaved.notebook(it))
      } else {
        identical(@notebooks.get(it), saved.notebooks.get(it))
      }
    }

    @join_notebook(language, base.notebook(language), notebook)
  }
}

// Nothing that was saved is undone, and the unsaved play is kept or else the player is told.
spec fn is_joined(
  language: Language,
  game: Progress,
  saved: Notebook,
  base: Notebook,
  unsaved: Notebook,
) -> Bool {
  joined = game.notebook(language)
  undoes_nothing(joined, saved, unsaved, base)
    and (undoes_nothing(joined, unsaved, saved, base) or game.losses.has(:unsaved(language)))
}

fn Progress.join_notebook(edit self, language: Language, base: Notebook, unsaved: Notebook) {
  proved require is_written_in(unsaved, language)
  claim is_joined(language, self, old @notebook(language), base, unsaved)
  claim every loss in old @losses { @losses.has(loss) }
  claim every other: Language {
    other == language or identical(@notebooks.get(other), (old @notebooks).get(other))
  }

  is_whole = @notebooks.get_or_insert(language, Notebook()).join(base, unsaved)
  if not is_whole { @losses.add(:unsaved(language)) }
}
