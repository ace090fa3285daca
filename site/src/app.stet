import ./editor
import ./fragment_card { FragmentCard }
import ./inspector { Inspector }
import ./matrix_view { Matrix }
import ./notebook
import ./progress { Progress }
import ./toolbar { Toolbar }

view Page() {
  <div class="workbench">
    <Toolbar/>
    <main>
      <section class="board" aria-label="Matrix and keyboard"><Matrix/></section>
      <div class="panels">
        if editor.selection is none { <Inspector/> } else { <FragmentCard/> }
        if notebook.finished_row is none { <Progress/> }
      </div>
    </main>
  </div>
}
