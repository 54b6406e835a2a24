// The pieces that a definition is put together from.
import icons { Icon }
import ../game
import ../rules/definition { Piece, Trait, max_meanings }
import ../rules/language { Word }
import ../wording { piece_help, piece_label, trait_label }

// `open` is the meaning that the pieces belong to.
pub view Editor(word: Word, open: Size, on.open: Size) {
  live meanings = game.notebook.draft(word).meanings

  fn toggle(piece: Piece) {
    index = open
    game.revise(word, draft => draft.toggle(index, piece))
  }

  fn add_meaning() {
    on.open(@meanings.size)
    game.revise(word, draft => draft.add_meaning())
  }

  fn remove_meaning() {
    index = open
    game.revise(word, draft => draft.remove_meaning(index))
  }

  <section class="editor" aria-label="Your definition" tabindex="-1">
    <div class="meanings">
      if @meanings.size == 1 {
        <h2>"Who is my {word.spelling()}?"</h2>
      } else {
        <div class="segmented" role="group" aria-label="Meanings">
          for i in 0..@meanings.size {
            <button
              class="small"
              aria-label="Meaning {i + 1}"
              aria-pressed={i == open}
              on.click={on.open(i)}
            >
              if i == open { "Meaning {i + 1}" } else { "{i + 1}" }
            </button>
          }
        </div>
      }
      <button
        class="small ghost"
        disabled={@meanings.size == max_meanings}
        on.click={add_meaning()}
      >
        <Icon name={icons.plus}/>"Another meaning"
      </button>
      // This can't be undone, so a double click or a held key counts only once.
      <button
        class="small ghost"
        on.click={if event.click_count <= 1 { remove_meaning() }}
        on.keydown.enter={if event.repeat { event.prevent_default() }}
      >
        if @meanings.size == 1 { "Clear" } else { "Remove" }
      </button>
    </div>
    for kind in Trait.all {
      <PieceRow kind={kind} chosen={@meanings[open].pieces} on.toggle={toggle(value)}/>
    }
  </section>
}

view PieceRow(kind: Trait, chosen: [Piece], on.toggle: Piece) {
  <div class="pieces" data-trait={kind.name} role="group" aria-label={trait_label(kind)}>
    <span class="trait">{trait_label(kind)}</span>
    <div class="choices">
      for piece in kind.pieces() key piece {
        <button
          class="plain piece"
          aria-pressed={chosen.has(piece)}
          data-tip={piece_help(piece)}
          on.click={on.toggle(piece)}
        >
          {piece_label(piece)}
        </button>
      }
    </div>
  </div>
}
