// A puzzle about how an invented family's languages divide up its relatives.
import widgets/tooltips
import ./caption { Caption }
import ./panel/notebook_page { NotebookPage }
import ./scene
import ./tree/tree { FamilyTree }

view Page() {
  <div class="page dark" on.keydown.escape={scene.clear()}>
    <header>
      <h1>"What Do I Call Her"</h1>
    </header>
    <main>
      <section class="stage" aria-label="The family">
        <FamilyTree/>
        <Caption/>
      </section>
      <aside class="panel light"><NotebookPage/></aside>
    </main>
    <tooltips.Tooltips delay={600ms}/>
  </div>
}
