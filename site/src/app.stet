// A puzzle about how an invented family's languages divide up its relatives.
import widgets/tooltips
import ./caption { Caption }
import ./panel/panel { Panel }
import ./scene
import ./tree/tree { FamilyTree }

view Page() {
  <main class="dark" on.keydown.escape={scene.clear()}>
    <header>
      <h1>"What Do I Call Her"</h1>
    </header>
    <section class="stage" aria-label="The family">
      <FamilyTree/>
      <Caption/>
    </section>
    <Panel/>
    <tooltips.Tooltips delay={600ms}/>
  </main>
}
