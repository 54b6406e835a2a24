// A draft in English, in a box that keeps the open meaning in view.
import icons { Icon }
import page
import ../dictionary { sentence_parts }
import ../game
import ../rules/language { Word }
import ../word_views { WordChip }

pub view Sentence(word: Word, open: Size) {
  live parts = sentence_parts(game.notebook.draft(word)).map(terms_of)
  live first = @parts.find_where(terms => not terms.is_empty())

  // What was last brought into view, by which a change can be found.
  var shown = (open, @parts)
  var box_size = (0.0, 0.0)
  var has_more_above = false
  var has_more_below = false

  task watch_size {
    await page.watch_rect("#sentence", box => if box is some(it) {
      @box_size = (it.width, it.height)
    })
  }

  task follow_open_meaning {
    restart on open, @parts, @box_size

    await next_draw()
    (was_open, before) = replace(edit @shown, (open, @parts))
    is_same_meaning = was_open == open and before.size == @parts.size
    scroll_to_term(open, if is_same_meaning { first_change(before[open], @parts[open]) } else { 0 })
    look_for_more()
  }

  fn look_for_more() {
    (box, all) = boxes() else return
    @has_more_above = all.y < box.y - 1.0
    @has_more_below = all.y + all.height > box.y + box.height + 1.0
  }

  <div class="draft" tabindex="-1">
    <div class="sentence" id="sentence" on.scroll={look_for_more()}>
      <div id="meanings">
        if @first is none {
          <p><WordChip word={word}/> " " <span class="muted">"anyone who is…"</span></p>
        }
        for i, terms in @parts key i {
          if terms.is_empty() { continue }
          <p id="meaning-{i}" class.shut={i != open}>
            if i == @first { <WordChip word={word}/> " " }
            for at, term in terms key at {
              <span class="term" id="term-{i}-{at}">"{term} "</span>
            }
          </p>
        }
      </div>
    </div>
    if @has_more_above {
      <button class="plain more above" aria-label="More above" on.click={scroll_by_box(-0.6)}>
        <Icon name={icons.chevron_up}/>
      </button>
    }
    if @has_more_below {
      <button class="plain more below" aria-label="More below" on.click={scroll_by_box(0.6)}>
        <Icon name={icons.chevron_down}/>
      </button>
    }
  </div>
}

fn terms_of(part: Text) -> List<Text> { part.words().list().map(term => "{term}") }

fn first_change(before: [Text], after: [Text]) -> Size {
  for at, term in after {
    if before.get(at) != term { return at }
  }

  0
}

// The box, and all that scrolls in it.
fn boxes() -> (page.Rect, page.Rect)? { (try page.rect("#sentence"), try page.rect("#meanings")) }

// Shows the meaning from its start. If it's too long for the box, this goes on as far as the term.
fn scroll_to_term(meaning: Size, at: Size) {
  (box, all) = boxes() else return

  // A blank meaning has no words to show.
  (some(whole), some(term)) =
    (page.rect("#meaning-{meaning}"), page.rect("#term-{meaning}-{at}")) else return
  top = if at == 0 {
    whole.y
  } else {
    max(whole.y, min(term.y, whole.y + whole.height - box.height))
  }

  scroll_to(top - all.y)
}

fn scroll_by_box(share: F64) {
  (box, all) = boxes() else return
  scroll_to(box.y - all.y + share * box.height)
}

fn scroll_to(top: F64) {
  Window.scroll("sentence", 0, top.round().to_int() else panic("a box has a finite size"))
}
