// One statement of a traced passage, or a run of strays.
import ../rules/fragment { Span }
import ../rules/layout { Group, Label, Stretch }
import ../rules/wording
import ../spelled
import ../state/cursor
import ../state/form_names
import ../state/notebook
import ../state/pairing
import ../state/player

pub view StretchView(stretch: Stretch) {
  <li
    class="stretch"
    class.selected={stretch.span is not none and stretch.span == cursor.selection}
  >
    if stretch.span is some(span) {
      <Heading span={span} stretch={stretch}/>
    } else {
      <h3 class="strays">"In no statement"</h3>
    }
    <div class="groups">
      for index, group in stretch.groups key index { <GroupView group={group}/> }
    </div>
    if stretch.borrowed > 0 { <p class="muted">{wording.borrowing(stretch.borrowed)}</p> }
    for index, slip in stretch.slips key index {
      <p class="slip"><spelled.Slip slip={slip} signs={notebook.signs}/></p>
    }
  </li>
}

view Heading(span: Span, stretch: Stretch) {
  live others = form_names.in_order(stretch.others).map(form => form_names.of(form))

  <h3>
    <button
      class="plain"
      on.click={
        cursor.select(span)
        pairing.choose(span.form)
        cursor.return_focus(event)
      }
    >
      <b>{form_names.of(span.form)}</b>", {wording.extent(span)}"
    </button>
    if not @others.is_empty() { " " <small>{wording.as_good(@others)}</small> }
  </h3>
}

view GroupView(group: Group) {
  <div
    class="group"
    class.chord={group.is_chord}
    class.begins={group.begins}
    class.ends={group.ends}
    class.sounding={group.beat is not none and group.beat == player.passage_beat}
  >
    for index, label in group.labels key index { <LabelView label={label}/> }
  </div>
}

view LabelView(label: Label) {
  <div class="label" data-remark={label.remark?.name} style.--pitch={label.pitch}>
    <b><spelled.Name pitch={label.pitch} signs={notebook.signs}/></b>
    if label.step is some(step) { <span>"{step + 1}"</span> }
    if label.remark is some(remark) { <small>{remark.name}</small> }
  </div>
}
