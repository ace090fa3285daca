// The card that says how far an unfinished matrix has got.
import icons { Icon }
import ../rules/completion
import ../rules/row { all_cells }
import ../state/cursor
import ../state/notebook
import ./numbering_picker { NumberingPicker }

pub view Progress() {
  live known = all_cells().count(cell => notebook.solution.note(cell) is not none)
  live typed = notebook.solution.verdict.accepted.size
  live rows = notebook.solution.verdict.candidates.count()
  live has_clash = not notebook.solution.verdict.clashes.is_empty()

  <section class="panel progress" aria-label="Progress">
    <h2>
      <strong>{@rows.with_commas()}</strong> if @rows == 1 { " row fits" } else { " rows fit" }
    </h2>
    <div class="bar" aria-hidden="true">
      <div class="typed" style.width="{F64(@typed) / 1.44}%"></div>
      <div class="deduced" style.width="{F64(@known - @typed) / 1.44}%"></div>
    </div>
    <p>"{@typed} typed, {@known - @typed} deduced, {144 - @known} to go."</p>
    if @has_clash {
      <p class="muted">
        "A note that clashes is left out. The matrix can't be finished while it's there."
      </p>
    } else {
      <p class="muted">
        "Type notes anywhere. Three corners of a rectangle force the fourth, and the diagonal is "
        "all one note. When just one row fits, the forms that go with it appear here."
      </p>
    }
    <div class="row">
      if not @has_clash {
        <button on.click={finish()}><Icon name={icons.dices}/>"Finish it at random"</button>
      }
      <NumberingPicker/>
    </div>
  </section>
}

fn finish() {
  notebook.change(completion.complete(notebook.sheet, count => Random.below(count)))
  cursor.place_and_focus(cursor.cell)
}
