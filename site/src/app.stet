// A puzzle about how an invented family's languages divide up its relatives.
import widgets/dialog
import widgets/tooltips
import ./caption { Caption }
import ./game
import ./losses { Losses }
import ./masthead { Masthead }
import ./panel/panel { Panel }
import ./rules/progress { Progress }
import ./scene
import ./tree/tree { FamilyTree }

// No handler forgets a notebook unless the player has just agreed to that.
claim before Progress.forget() { dialog.confirm returned true }

view Page() {
  <main class="dark" on.keydown.escape={scene.clear()}>
    <Masthead/>
    if not game.losses.is_empty() { <Losses/> }
    <section class="stage" id="stage" aria-label="The family">
      <FamilyTree/>
      <Caption/>
    </section>
    <Panel/>
    <dialog.ConfirmDialog/>
    <tooltips.Tooltips delay={600ms} popup_class="tip"/>
  </main>
}
