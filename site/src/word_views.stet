// The words of a language, wherever they appear in English text.
import ./panel/desk
import ./rules/language { Word }
import ./rules/verses { Verse }
import ./wording { hue }

pub view WordChip(word: Word) {
  <span class="word" data-hue={hue(word)}>{word.spelling()}</span>
}

// A word that opens its page of the notebook.
pub view WordLink(word: Word) {
  <button
    class="plain word"
    data-hue={hue(word)}
    aria-description="Opens it in the notebook"
    on.click={desk.open(word)}
  >
    {word.spelling()}
  </button>
}

pub view Lines(verse: Verse) {
  for line in verse.lines() {
    <span class="line">
      // Every second part of a line was between asterisks.
      for i, part in line.split('*').list() key i {
        if i % 2 == 1 and verse.words().first_where(it => it.spelling() == part) is some(word) {
          <WordLink word={word}/>
        } else {
          {part}
        }
      }
    </span>
  }
}
