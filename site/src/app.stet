import site
import widgets/toasts
import widgets/tooltips
import ./state/commands
import ./state/cursor
import ./state/notebook
import ./state/sharing
import ./state/speaker { Speaker, WebAudio }
import ./state/typing
import ./views/clash_notice { ClashNotice }
import ./views/fragment_card { FragmentCard }
import ./views/help { Help }
import ./views/inspector { Inspector }
import ./views/matrix_view { Matrix }
import ./views/partners_card { PartnersCard }
import ./views/passage_card { PassageCard }
import ./views/piano { Piano }
import ./views/progress { Progress }
import ./views/toolbar { Toolbar }

const config = site.Config { base: "./" }

with Speaker = WebAudio {}

// The page's own handlers don't hear a press in its margins. Every press is outside this selector.
task hear_presses {
  loop {
    await Window.wait_for_press_outside(":not(*)")
    typing.interrupt(:pointer_press)
  }
}

view Page() {
  // allow(a11y): It only overhears clicks, for the sake of a button that's pressed by its key.
  <div
    class="workbench"
    on.keydown={commands.press(event)}
    on.paste={if not event.in_text_field { sharing.paste(event.text) }}
    on.click={typing.interrupt(:click)}
  >
    <Toolbar/>
    <main>
      <section class="board" aria-label="Matrix and keyboard"><Matrix/><Piano/></section>
      <div class="panels">
        if cursor.selection is none { <Inspector/> } else { <FragmentCard/> }
        <ClashNotice/>
        if notebook.finished_row is some(row) { <PartnersCard row={row}/> } else { <Progress/> }
        <PassageCard/>
      </div>
    </main>
    if commands.shows_help { <Help/> }
    <toasts.ToastList/>
    <tooltips.Tooltips/>
  </div>
}
