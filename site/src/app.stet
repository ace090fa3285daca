import site
import widgets/toasts
import widgets/tooltips
import ./commands
import ./editor
import ./fragment_card { FragmentCard }
import ./help { Help }
import ./inspector { Inspector }
import ./matrix_view { Matrix }
import ./notebook
import ./partners_card { PartnersCard }
import ./piano { Piano }
import ./progress { Progress }
import ./sharing
import ./speaker { Speaker, WebAudio }
import ./toolbar { Toolbar }

const config = site.Config { base: "./" }

with Speaker = WebAudio {}

view Page() {
  <div class="workbench" on.keydown={commands.press(event)} on.paste={sharing.paste(event.text)}>
    <Toolbar/>
    <main>
      <section class="board" aria-label="Matrix and keyboard"><Matrix/><Piano/></section>
      <div class="panels">
        if editor.selection is none { <Inspector/> } else { <FragmentCard/> }
        if notebook.finished_row is some(row) { <PartnersCard row={row}/> } else { <Progress/> }
      </div>
    </main>
    if commands.shows_help { <Help/> }
    <toasts.ToastList/>
    <tooltips.Tooltips/>
  </div>
}
