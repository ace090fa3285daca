// The card that explains a clash, or the cell at the cursor.
import icons { Icon }
import ../rules/dispute
import ../rules/reason { ClashReason }
import ../rules/row { Entry }
import ../rules/sheet { Sheet }
import ../rules/wording
import ../spelled
import ../state/cursor
import ../state/inquiry
import ../state/notebook

pub view Inspector() {
  <section
    class="panel inspector"
    class.has-clash={inquiry.objection is not none}
    aria-label="Explanation"
  >
    if inquiry.objection is some((clash, why)) {
      <Clash clash={clash} why={why}/>
    } else {
      <CellStory/>
    }
  </section>
}

view CellStory() {
  live place = wording.place(cursor.cell)

  match notebook.solution.mark(cursor.cell) {
    :deduced(pitch) => {
      <h2>
        <spelled.Name pitch={pitch} signs={notebook.signs}/>
        " is deduced "
        <small>"in {@place}"</small>
      </h2>
      if inquiry.deduction is some(why) {
        <p><spelled.Because why={why} signs={notebook.signs}/></p>
      }
    }
    :typed(pitch) | :clashing(pitch) => {
      <h2>
        <spelled.Name pitch={pitch} signs={notebook.signs}/>
        " is typed "
        <small>"in {@place}"</small>
      </h2>
      <p>
        "Type into any cell, and the page fills in what your notes force. Click a filled-in note to "
        "see why, drag along a few to find them elsewhere, or click a name at the edge to hear it."
      </p>
    }
    :blank => {
      <h2>"Still open " <small>"in {@place}"</small></h2>
      if inquiry.choices.size == 12 {
        <p>"Any note fits here. Type a letter, then # or b if it needs one."</p>
      } else {
        <p>
          "It could be " <spelled.Choices pitches={inquiry.choices} signs={notebook.signs}/> "."
        </p>
      }
    }
  }
}

view Clash(clash: Entry, why: ClashReason) {
  live opponents = dispute.opponents(notebook.sheet, clash).size

  <div role="alert">
    <h2>
      <Icon name={icons.triangle_alert}/>
      <spelled.Name pitch={clash.pitch} signs={notebook.signs}/>" clashes "
      <small>"in {wording.place(clash.cell)}"</small>
    </h2>
    <p><spelled.Objection clash={clash} why={why} signs={notebook.signs}/></p>
  </div>
  <div class="row">
    <button class="small" on.click={settle(notebook.sheet.without([clash.cell]), clash)}>
      "Clear this " <spelled.Name pitch={clash.pitch} signs={notebook.signs}/>
    </button>
    <button class="small" on.click={settle(dispute.insist(notebook.sheet, clash), clash)}>
      "Keep it, and clear {@opponents.with_noun("other note", "other notes")}"
    </button>
    if inquiry.clashes.size > 1 {
      <button class="small ghost" on.click={visit_clash_after(clash)}>
        "Next of {inquiry.clashes.size} clashes"
      </button>
    }
  </div>
}

fn settle(sheet: Sheet, clash: Entry) {
  notebook.change(sheet)
  cursor.place_and_focus(clash.cell)
}

fn visit_clash_after(clash: Entry) {
  at = inquiry.clashes.find(clash) else return
  cursor.place_and_focus(inquiry.clashes[(at + 1) % inquiry.clashes.size].cell)
}
