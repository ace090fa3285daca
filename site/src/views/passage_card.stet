// The card where a passage is typed, and traced through the row's forms.
import ../rules/wording
import ../state/changes
import ../state/notebook
import ../state/saved
import ../state/tracing
import ../state/typing
import ./play_button { PlayButton }
import ./stretch_view { StretchView }

pub view PassageCard() {
  // A new box takes over the focus, or else the next keys would go into the grid. Going to another
  // tab blurs the box too, but leaves it the page's focus.
  var has_focus = false

  <section class="panel passage" class.blank={notebook.passage.is_blank()} aria-label="Tracing">
    <header>
      <h2><label for="passage">"Passage"</label></h2>
      <PlayButton
        class="small"
        piece={:passage}
        name="the passage"
        disabled={tracing.chords.is_empty()}
      >
        "Play"
      </PlayButton>
    </header>
    // The browser keeps a field's steps for Undo as long as it lasts, so each sheet gets a new one.
    <textarea
      id="passage"
      key={changes.arrivals}
      autofocus={@has_focus}
      placeholder="Type or paste notes, with chords in brackets: (B C F Bb) A F# | C# D#"
      spellcheck="false"
      autocomplete="off"
      autocapitalize="off"
      autocorrect="off"
      aria-describedby="passage-status"
      aria-invalid={tracing.reading is :refused(_)}
      value={notebook.passage}
      on.focus={
        @has_focus = true
        typing.interrupt(:passage_box)
      }
      on.blur={@has_focus = Window.find("#passage", "id").any(((_, is_focused)) => is_focused)}
      on.input={saved.set_passage(value)}
    ></textarea>
    <div id="passage-status" role="status">
      if tracing.reading is :refused(refusal) {
        <p class="refusal">"Nothing is traced. {wording.refusal(refusal)}"</p>
      }
      if notebook.finished_row is none {
        <p class="muted">"Tracing a passage needs a finished row."</p>
      }
      if tracing.shown is some(layout) { <p class="totals">{wording.totals(layout)}</p> }
    </div>
    if tracing.shown is some(layout) {
      <ol aria-label="Trace" aria-busy={tracing.is_behind}>
        for index, stretch in layout.stretches key index { <StretchView stretch={stretch}/> }
      </ol>
    }
  </section>
}
