// Joining two tabs' notebooks for one language. Where they clash, the saved one wins.
part of notebook

// Only starting over takes any of these out of a notebook.
fn Notebook.goes_on_from(self, base: Notebook) -> Bool {
  base.heard.all(pair => @heard.has(pair))
    and base.drafts.all((word, _) => @drafts.has(word))
    and base.accepted.all((word, _) => @accepted.has(word))
    and base.sung.all(verse => @sung.has(verse))
}

// One thing that a player can do in a notebook, and that starting over undoes.
spec type Deed = heard(Pair) | defined(Word) | chose(Verse, Person) | sang(Verse)

spec fn has_deed(notebook: Notebook, deed: Deed) -> Bool {
  match deed {
    :heard(pair) => notebook.heard.has(pair)
    :defined(word) => notebook.accepted.has(word)
    :chose(verse, person) => notebook.chosen.has((verse, person))
    :sang(verse) => notebook.sung.has(verse)
  }
}

// Wherever `joined` differs from what one tab had, that tab left `base` alone and the other didn't.
pub spec fn undoes_nothing(
  joined: Notebook,
  one: Notebook,
  other: Notebook,
  base: Notebook,
) -> Bool {
  every deed: Deed {
    has_deed(joined, deed) == has_deed(one, deed)
      or (has_deed(one, deed) == has_deed(base, deed)
        and has_deed(joined, deed) == has_deed(other, deed))
  }
}

// Takes in the play that a tab couldn't save. Both notebooks were `base` before that. Returns false
// if any of it has to go.
pub fn Notebook.join(edit self, base: Notebook, unsaved: Notebook) -> Bool {
  spec saved = old self

  // Nothing that was saved is undone.
  claim undoes_nothing(self, saved, unsaved, base)
  claim every word: Word {
    (saved.drafts.get(word) == base.drafts.get(word) or @drafts.get(word) == saved.drafts.get(word))
      and (saved.accepted.get(word) == base.accepted.get(word)
        or @accepted.get(word) == saved.accepted.get(word))
  }

  // None of the unsaved play goes without the caller's being told.
  claim if result { undoes_nothing(self, unsaved, saved, base) }
  claim every word: Word {
    if result and unsaved.draft(word) != base.draft(word) { @draft(word) == unsaved.draft(word) }
  }

  // It can go only if both tabs changed the notebook, and one started over or both changed a word.
  claim if not result { saved != base and unsaved != base }
  claim if not result and saved.goes_on_from(base) and unsaved.goes_on_from(base) {
    any word: Word {
      unsaved.draft(word) != base.draft(word)
        and (saved.drafts.get(word) != base.drafts.get(word) or saved.knows(word))
    }
  }

  // Only a verse, or starting over, changes the ending's number.
  claim if @sung == saved.sung and unsaved.sung == base.sung and saved != base {
    @heard_by_last_verse() == saved.heard_by_last_verse()
  }

  // Nothing is made up.
  claim every word, _ in @accepted { saved.accepted.has(word) or unsaved.accepted.has(word) }
  claim every verse in @sung { saved.sung.has(verse) or unsaved.sung.has(verse) }
  claim every choice in @chosen { saved.chosen.has(choice) or unsaved.chosen.has(choice) }
  claim every word: Word {
    not @drafts.has(word) or saved.drafts.has(word) or unsaved.drafts.has(word)
  }

  if unsaved == base or unsaved == self { return true }
  if self == base {
    self = unsaved
    return true
  }

  if not (@goes_on_from(base) and unsaved.goes_on_from(base)) { return false }

  // If both tabs sang, the one that had heard more is taken to have sung last.
  @heard_when_sung = if unsaved.sung.all(verse => @sung.has(verse)) {
    @heard_by_last_verse()
  } else {
    max(@heard_by_last_verse(), unsaved.heard_by_last_verse())
  }

  join_list(edit @heard, unsaved.heard)
  join_map(edit @drafts, base.drafts, unsaved.drafts)
  join_map(edit @accepted, base.accepted, unsaved.accepted)
  join_set(edit @chosen, base.chosen, unsaved.chosen)
  join_list(edit @sung, unsaved.sung)

  (unsaved.drafts.keys() + unsaved.accepted.keys()).all(word => {
    unsaved.draft(word) == base.draft(word) or unsaved.draft(word) == @draft(word)
  })
}
