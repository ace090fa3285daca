// The loops that are drawn over the grid. One unit of the drawing is one cell.
import ../rules/fragment { Span }
import ../state/cursor
import ../state/pairing
import ../state/search

pub view Outlines() {
  <svg viewBox="0 0 12 12" aria-hidden="true">
    for span in search.matches key span {
      tone: Literal = if span.form.kind.is_backward() { "backward" } else { "forward" }
      <Loop span={span} tone={tone} has_arrow={not search.is_any_order}/>
    }
    if cursor.selection is some(span) {
      <Loop span={span} tone="selected" has_arrow={true}/>
    } else if pairing.partner is some(partner) {
      <Loop span={Span.first_half(pairing.chosen)} tone="upper" has_arrow={true}/>
      <Loop span={Span.first_half(partner)} tone="lower" has_arrow={true}/>
    }
  </svg>
}

const margin = 0.02

// Each loop is drawn pointing right from its first cell, and then turned to face its own way.
view Loop(span: Span, tone: Literal, has_arrow: Bool) {
  live start = span.form.cell(span.first)
  live length = F64(span.size())
  live turn = match span.form.kind {
    :prime => 0
    :inversion => 90
    :retrograde => 180
    :retrograde_inversion => 270
  }

  <g
    class="loop {tone}"
    transform="translate({@start.column} {@start.row}) rotate({@turn} 0.5 0.5)"
  >
    <rect
      x={margin}
      y={margin}
      width={@length - 2.0 * margin}
      height={1.0 - 2.0 * margin}
      rx="0.18"
    />
    if has_arrow {
      <path d="M {@length - margin} 0.3 l 0.22 0.2 l -0.22 0.2 z"/>
    }
  </g>
}
