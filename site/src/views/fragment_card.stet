// The card that lists where the selected fragment occurs.
import ../rules/fragment { Span }
import ../spelled
import ../state/cursor
import ../state/form_names
import ../state/notebook
import ../state/search
import ./play_button { PlayButton }

pub view FragmentCard() {
  <section class="panel fragment" aria-label="Fragment">
    if search.notes is some(notes) {
      <header>
        <h2>
          <spelled.Names pitches={notes} signs={notebook.signs}/>" "
          <small>"occurs in {search.matches.size.with_noun("place", "places")}"</small>
        </h2>
        <label>
          <input
            type="checkbox"
            role="switch"
            checked={search.is_any_order}
            on.change={search.set_any_order(checked)}
          />
          "In any order"
        </label>
        if cursor.selection is some(span) {
          <PlayButton class="small" piece={:solo(span)} name="the fragment">"Play"</PlayButton>
        }
      </header>
      if search.is_any_order {
        <Places label="Together" tone="forward" spans={search.matches}/>
      } else {
        <Places
          label="Forward"
          tone="forward"
          spans={search.matches.filter(span => not span.form.kind.is_backward())}
        />
        <Places
          label="Backward"
          tone="backward"
          spans={search.matches.filter(span => span.form.kind.is_backward())}
        />
      }
    } else {
      <h2>"This fragment has a gap"</h2>
      <p>"Select cells that all have notes, and none that clash, to see where else they occur."</p>
    }
  </section>
}

view Places(label: Str, tone: Literal, spans: List<Span>) {
  <div class="places {tone}">
    <h3>{label}</h3>
    <ul aria-label={label}>
      for span in spans key span {
        <li>
          <button
            class="plain"
            aria-current={cursor.selection == span}
            on.click={
              cursor.select(span)
              cursor.return_focus(event)
            }
          >
            <b>{form_names.of(span.form)}</b>" {span.first + 1}–{span.last + 1}"
          </button>
        </li>
      }
      if spans.is_empty() { <li class="nowhere">"nowhere"</li> }
    </ul>
  </div>
}
