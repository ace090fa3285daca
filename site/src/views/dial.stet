// The twelve pitches round a clock face, where two first halves can be seen to interlock.
import math { tau }
import ../rules/form { Form }
import ../rules/pitch { Pitch }
import ../rules/row { Row }
import ../spelled
import ../state/notebook
import ../state/player

const radius = 50.0

// C is at twelve o'clock, and each semitone is an hour.
fn point(pitch: Pitch) -> (F64, F64) {
  angle = F64(pitch) * tau / 12.0
  (radius * angle.sin(), -radius * angle.cos())
}

pub view Dial(row: Row, upper: Form, lower: Form) {
  <svg
    class="dial"
    viewBox="-63 -63 126 126"
    role="img"
    aria-label="The two first halves on a circle of twelve pitches"
  >
    <Half tone="upper" row={row} form={upper}/>
    <Half tone="lower" row={row} form={lower}/>
  </svg>
}

view Half(tone: Literal, row: Row, form: Form) {
  live pitches = form.notes(row)[..6].sorted()
  live corners = @pitches.map(
    pitch => "{(point(pitch).0 * 0.8).to_fixed(1)},{(point(pitch).1 * 0.8).to_fixed(1)}"
  )

  <g class={tone}>
    <polygon points={@corners.join(" ")}/>
    for pitch in @pitches {
      (x, y) = point(pitch)
      <g class.sounding={player.step_in(form) == form.step_of(row, pitch)}>
        <circle cx={x} cy={y} r="10.5"/>
        <text x={x} y={y}><spelled.Name pitch={pitch} signs={notebook.signs}/></text>
      </g>
    }
  </g>
}
