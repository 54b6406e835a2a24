// The panel beside the tree, which has the lullaby and the notebook.
import widgets/tabs
import ../game
import ../rules/verses { lullaby }
import ./desk { Leaf }
import ./lullaby_page { LullabyPage }
import ./notebook_page { NotebookPage }

table tally(leaf: Leaf) -> Text {
  :lullaby  => "{game.notebook.sung.size} of {lullaby(game.language).size} sung"
  :notebook => "{game.notebook.accepted.size} of {game.language.words().size} defined"
}

pub view Panel() {
  <aside class="panel light" id="panel" aria-label="Lullaby and notebook">
    <tabs.Tabs
      id="leaves"
      class="leaves"
      aria-label="Pages"
      items={Leaf.all}
      selected={desk.leaf}
      on.select={desk.turn_to(value)}
    >
      view label(leaf) {
        <span>{leaf.label}</span> " " <small>{tally(leaf)}</small>
      }
    </tabs.Tabs>
    <tabs.Panel id="leaves" class="leaf" key={game.language}>
      match desk.leaf {
        :lullaby => <LullabyPage/>
        :notebook => <NotebookPage/>
      }
    </tabs.Panel>
  </aside>
}
