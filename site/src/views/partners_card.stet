// The card that lists the forms whose first halves complete the chosen form's.
import ../rules/examples
import ../rules/form { Form, all_forms }
import ../rules/fragment { Span }
import ../rules/partners
import ../rules/row { Row }
import ../rules/wording
import ../spelled
import ../state/form_names
import ../state/notebook
import ../state/pairing
import ../state/player
import ./dial { Dial }
import ./numbering_picker { NumberingPicker }
import ./play_button { PlayButton }
import ./score { Score }

pub view PartnersCard(row: Row) {
  live count = pairing.matches.size

  <section class="panel partners" aria-label="Forms that fit together">
    <header>
      <h2>
        if @count == 1 { "1 form fits with" } else { "{@count} forms fit with" }
      </h2>
      <FormPicker/>
      if examples.source_of(row) is some(example) { <cite class="source">{example.title}</cite> }
    </header>
    <p>
      "Either first half supplies the six pitches that the other lacks. "
      {wording.combinatoriality(partners.special_kinds(row))}
    </p>
    if pairing.partner is some(partner) {
      <div class="pictures">
        <Score row={row} upper={pairing.chosen} lower={partner}/>
        <Dial row={row} upper={pairing.chosen} lower={partner}/>
      </div>
    }
    <div class="chosen line">
      <b>{form_names.of(pairing.chosen)}</b>
      <Notes row={row} form={pairing.chosen}/>
      <PlayButton
        class="small ghost icon"
        piece={:solo(Span.whole(pairing.chosen))}
        name={form_names.of(pairing.chosen)}
      />
    </div>
    <ul aria-label="Partners">
      for form in pairing.matches key form { <Partner row={row} form={form}/> }
    </ul>
    <Settings/>
  </section>
}

view FormPicker() {
  live forms = form_names.in_order(all_forms())

  <select
    aria-label="Form to match"
    value={@forms.find(pairing.chosen) else 0}
    on.change={pairing.choose(@forms[value])}
  >
    for index, form in @forms key index {
      <option value="{index}">{form_names.of(form)}</option>
    }
  </select>
}

view Partner(row: Row, form: Form) {
  live name = form_names.of(form)
  live pair = "{form_names.of(pairing.chosen)} with {@name}"

  <li class="line" class.shown={pairing.partner == form}>
    <button
      class="plain show"
      aria-label="Show {@pair}"
      aria-pressed={pairing.partner == form}
      on.click={pairing.prefer(form)}
    >
      <b>{@name}</b>
    </button>
    <Notes row={row} form={form}/>
    <PlayButton
      class="small ghost icon"
      piece={:solo(Span.whole(form))}
      name={@name}
      on.press={pairing.prefer(form)}
    />
    <PlayButton
      class="small"
      piece={:duet(pairing.chosen, form)}
      name={@pair}
      on.press={pairing.prefer(form)}
    >
      "Both"
    </PlayButton>
  </li>
}

view Notes(row: Row, form: Form) {
  <div class="notes">
    for step, pitch in form.notes(row) key step {
      <span style.--pitch={pitch} class.sounding={player.step_in(form) == step}>
        <spelled.Name pitch={pitch} signs={notebook.signs}/>
      </span>
    }
  </div>
}

view Settings() {
  <footer>
    <label>
      "Tempo"
      <input
        type="range"
        min="60"
        max="360"
        step="10"
        value={player.notes_a_minute}
        on.input={player.set_tempo(value)}
      />
    </label>
    <NumberingPicker/>
  </footer>
}
