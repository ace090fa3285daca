// The card where a passage is typed, and traced through the row's forms.
import ../state/notebook

pub view PassageCard() {
  <section class="panel passage" aria-label="Tracing">
    <header><h2><label for="passage">"Passage"</label></h2></header>
    <textarea
      id="passage"
      placeholder="Type or paste notes, with chords in brackets: (B C F Bb) A F# | C# D#"
      spellcheck="false"
      autocomplete="off"
      autocapitalize="off"
      autocorrect="off"
      value={notebook.passage}
      on.input={notebook.set_passage(value)}
    ></textarea>
  </section>
}
