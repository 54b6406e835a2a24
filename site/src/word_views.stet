// The words of a language, wherever they appear in English text.
import ./panel/desk
import ./rules/language { Word }
import ./wording { hue }

pub view WordChip(word: Word) {
  <span class="word" data-hue={hue(word)}>{word.name}</span>
}

// A word that opens its page of the notebook.
pub view WordLink(word: Word) {
  <button
    class="plain word"
    data-hue={hue(word)}
    aria-description="Opens it in the notebook"
    on.click={desk.open(word)}
  >
    {word.name}
  </button>
}
