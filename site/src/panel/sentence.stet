// A draft in English.
import ../dictionary { sentence_parts }
import ../game
import ../rules/language { Word }
import ../word_views { WordChip }

pub view Sentence(word: Word) {
  live parts = sentence_parts(game.notebook.draft(word))
  live first = @parts.find_where(part => not part.is_empty())

  <div class="sentence">
    if @first is none {
      <p><WordChip word={word}/> " " <span class="muted">"anyone who is…"</span></p>
    }
    for i, part in @parts key i {
      if part.is_empty() { continue }
      <p id="sense-{i}">
        if i == @first { <WordChip word={word}/> " " }
        for at, term in part.split(' ').list() key at { <span class="term">"{term} "</span> }
      </p>
    }
  </div>
}
