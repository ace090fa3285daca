// A pair of forms on two staves, at the pitches that they're played at.
import ../rules/form { Form }
import ../rules/row { Row }
import ../spelled
import ../state/form_names
import ../state/notebook
import ../state/player

// `c_height` is how far the C of the voice's octave is below the top line. Lines are 8 apart.
table Clef | top: Int | c_height: Int | tone: Literal {
  treble   | 20       | 40            | "upper"
  bass     | 92       | 20            | "lower"
}

const width = 440
const bar_line = 244

pub view Score(row: Row, upper: Form, lower: Form) {
  <svg
    class="score"
    viewBox="0 0 {width} 132"
    role="img"
    aria-label="{form_names.of(upper)} above {form_names.of(lower)}, on staves"
  >
    <rect class="first-half" x="38" y="4" width={bar_line - 41} height="126" rx="5"/>
    <Staff clef={:treble} row={row} form={upper}/>
    <Staff clef={:bass} row={row} form={lower}/>
    <path class="rule" d="M 0.5 20 V 124 M {bar_line} 20 V 124 M {width - 1} 20 V 124"/>
  </svg>
}

view Staff(clef: Clef, row: Row, form: Form) {
  <g class={clef.tone} transform="translate(0 {clef.top})">
    for line in 0..5 { <path class="rule" d="M 0 {line * 8} H {width - 1}"/> }
    <ClefSign clef={clef}/>
    <spelled.StaffNotes
      notes={form.notes(row)}
      signs={notebook.signs}
      c_height={clef.c_height}
      sounding={player.step_in(form)}
    />
  </g>
}

// These are drawn by hand, since few fonts have them.
view ClefSign(clef: Clef) {
  <g class="clef" transform="translate(5 0)">
    match clef {
      :treble => {
        <path d="M13 28C8 26 9 18.5 15 18.5C23 18.5 24 32 14 32C4 32 0 21 8 13C13 8 19 3 17-7C16-13 10-8 11 1L17 38C18 45 9 46 8.5 40"/>
        <circle cx="10" cy="39.5" r="2.5"/>
      }
      :bass => {
        <path d="M4 8C3-2 19-3 19 9C19 18 11 24 3 28"/>
        <circle cx="6" cy="8" r="3"/>
        <circle cx="24" cy="4" r="1.6"/>
        <circle cx="24" cy="12" r="1.6"/>
      }
    }
  </g>
}
