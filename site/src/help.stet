// How to play, and what each row of pieces means.
import widgets/dialog
import ./rules/definition { Trait }
import ./wording { trait_label }

table explanation(kind: Trait) -> Str {
  :generation => "How many rows above or below me they are."
  :link       => "Follow the gold thread between us. If it passes between a wife and a husband, we’re linked by marriage. Otherwise, if it crosses from one sibling to another, it’s those two who count, so my mother’s sister and her children are linked to me by two sisters."
  :side       => "Whether the thread starts with my mother, with my father, or with neither."
  :sex        => "Women and girls are in circles. Men and boys are in squares."
  :likeness   => "Whether they’re the same sex as I am."
  :age        => "Whether they’re older than I am. Look at the numbers, since an aunt can be younger than her niece."
}

pub view Help(on.close) {
  <dialog.Dialog class="help light" aria-label="How to play" on.close={on.close()}>
    <h2 tabindex="-1" autofocus>"How to play"</h2>
    <ol>
      <li>
        <b>"Ask."</b>
        " Pick two people, and hear what the first calls the second. The speaker stays until you pick them again."
      </li>
      <li>
        <b>"Define."</b>
        " In the notebook, build each word’s meaning from pieces. It’s accepted when it picks exactly the right pairs in the whole family. If it doesn’t, you’re shown one that it gets wrong. Once a pair’s word is defined, press “Who else calls her that?” to see everyone who calls the second person by it."
      </li>
      <li>
        <b>"Bring."</b>
        " Una can’t talk yet. For each verse, work out whom she will call by its word, and bring them all to the cradle."
      </li>
    </ol>
    <h3>"The pieces, as the speaker sees them"</h3>
    <dl>
      for kind in Trait.all {
        <dt>{trait_label(kind)}</dt>
        <dd>{explanation(kind)}</dd>
      }
    </dl>
    <h3>"More languages"</h3>
    <p>
      "Press More for 999 others, which Una’s cousins made up. A number always gives the same language, so you can tell a friend to try 417. Each has its own notebook, and its sayings name just the rows of pieces that a word needs."
    </p>
    <button class="primary" on.click={on.close()}>"Back to the family"</button>
  </dialog.Dialog>
}
