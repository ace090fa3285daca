// The card that lists the forms whose first halves complete the chosen form's.
import ./form { Form, all_forms }
import ./fragment { Span }
import ./naming { Numbering }
import ./notebook
import ./pairing
import ./partners
import ./play_button { PlayButton }
import ./player
import ./row { Row }
import ./wording

pub view PartnersCard(row: Row) {
  live count = pairing.matches.size

  <section class="panel partners" aria-label="Forms that fit together">
    <header>
      <h2>
        if @count == 1 { "1 form fits with" } else { "{@count} forms fit with" }
      </h2>
      <FormPicker/>
    </header>
    <p>
      "Either first half supplies the six pitches that the other lacks. "
      {wording.combinatoriality(partners.special_kinds(row))}
    </p>
    <div class="chosen line">
      <b>{notebook.form_name(pairing.chosen)}</b>
      <Notes row={row} form={pairing.chosen}/>
    </div>
    <ul aria-label="Partners">
      for form in pairing.matches key form { <Partner row={row} form={form}/> }
    </ul>
    <Settings/>
  </section>
}

view FormPicker() {
  live forms = all_forms().sorted_by(form => (Int(form.kind), notebook.form_number(form) else 0))

  <select
    aria-label="Form to match"
    value={@forms.find(pairing.chosen) else 0}
    on.change={pairing.choose(@forms[value])}
  >
    for index, form in @forms key index {
      <option value="{index}">{notebook.form_name(form)}</option>
    }
  </select>
}

view Partner(row: Row, form: Form) {
  live name = notebook.form_name(form)

  // Whatever is pressed in the line, it becomes the partner that's shown.
  <li class="line" aria-current={pairing.partner == form} on.click={pairing.prefer(form)}>
    <b>{@name}</b>
    <Notes row={row} form={form}/>
    <PlayButton
      class="small"
      piece={:duet(pairing.chosen, form)}
      name="{notebook.form_name(pairing.chosen)} with {@name}"
    >
      "Both"
    </PlayButton>
  </li>
}

view Notes(row: Row, form: Form) {
  <div class="notes">
    for step, pitch in form.notes(row) key step {
      <span style.--pitch={pitch} class.sounding={player.step_in(form) == step}>
        {notebook.name(pitch)}
      </span>
    }
  </div>
  <PlayButton
    class="small ghost icon"
    piece={:solo(Span.whole(form))}
    name={notebook.form_name(form)}
  />
}

view Settings() {
  <footer>
    <label>
      "Tempo"
      <input
        type="range"
        min="60"
        max="360"
        step="10"
        value={player.notes_a_minute}
        on.input={player.set_tempo(value)}
      />
    </label>
    <select
      aria-label="Numbering"
      value={notebook.numbering}
      on.change={notebook.set_numbering(value)}
    >
      for numbering in Numbering.all {
        <option value={numbering.name}>{numbering.label}</option>
      }
    </select>
  </footer>
}
