import ./inspector { Inspector }
import ./matrix_view { Matrix }
import ./toolbar { Toolbar }

view Page() {
  <div class="workbench">
    <Toolbar/>
    <main>
      <section class="board" aria-label="Matrix and keyboard"><Matrix/></section>
      <div class="panels"><Inspector/></div>
    </main>
  </div>
}
