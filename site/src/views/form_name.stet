// A form's name at the edge of the grid, which plays that form and chooses it for matching.
import ../rules/form { Form }
import ../rules/fragment { Span }
import ../state/form_names
import ../state/notebook
import ../state/pairing
import ../state/player

pub view FormName(form: Form) {
  live number = form_names.number(form)
  live is_empty = Span.whole(form).cells().all(cell => notebook.solution.note(cell) is none)

  <div
    class="name {form.kind.name}"
    data-line={form.line + 1}
    role={if form.kind.is_across() { "rowheader" } else { "columnheader" }}
  >
    <button
      class="plain"
      tabindex="-1"
      aria-label="Hear {form_names.of(form)}"
      data-tip="Play this {form.kind.title}, {form.kind.direction}"
      disabled={@is_empty}
      on.click={
        pairing.choose(form)
        player.toggle(:solo(Span.whole(form)))
        Window.focus("matrix")
      }
    >
      <span>
        {form.kind.symbol} if @number is some(known) { <sub>"{known}"</sub> }
      </span>
    </button>
  </div>
}
