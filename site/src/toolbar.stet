// The page's title, and the controls that act on the whole sheet.
import icons { Icon }
import ./notebook
import ./pitch { Spelling }

pub view Toolbar() {
  <header>
    <h1>"Twelve Tone Matrix " <span>"Workbench"</span></h1>
    <div class="tools">
      <button
        class="ghost icon"
        aria-label="Undo"
        data-tip="Undo"
        disabled={not notebook.can_undo}
        on.click={notebook.step_back()}
      >
        <Icon name={icons.undo_2}/>
      </button>
      <button
        class="ghost icon"
        aria-label="Redo"
        data-tip="Redo"
        disabled={not notebook.can_redo}
        on.click={notebook.step_forward()}
      >
        <Icon name={icons.redo_2}/>
      </button>
    </div>
    <div class="segmented" role="group" aria-label="Spelling">
      for spelling in Spelling.all {
        <button
          aria-pressed={notebook.spelling == spelling}
          on.click={notebook.set_spelling(spelling)}
        >
          {spelling.label}
        </button>
      }
    </div>
  </header>
}
