// The only file that knows which spelling is chosen. Other files hand it pitches, and it draws
// their names or copies them, but gives back no text. So nothing else can let the spelling decide a
// result. The `only` lines in package.stet keep it that way, and keep this file away from the
// state. That's why it has to be handed the signs of the sheet that the pitches are from.
import storage
import extra/data_table/clipboard_text
import ./rules/engraving { Head }
import ./rules/layout
import ./rules/pitch { Choice, Pitch, Spelling }
import ./rules/reason
import ./rules/row { Cell, Entry }
import ./rules/signs { Signs }
import ./rules/solution { Mark }
import ./rules/wording

live saved = storage.slot("spelling", Choice.flats)

fn spelling(signs: Signs) -> Spelling { @saved.value.spelling(signs) }

pub view Picker(...div) {
  <div role="group" aria-label="Spelling" ...>
    for choice in Choice.all {
      <button aria-pressed={@saved.value == choice} on.click={@saved.set(choice)}>
        {choice.label}
      </button>
    }
  </div>
}

fn names(pitches: [Pitch], signs: Signs) -> List<Text> {
  pitches.map(pitch => spelling(signs).write(pitch))
}

pub view Name(pitch: Pitch, signs: Signs) { {spelling(signs).write(pitch)} }

pub view Names(pitches: List<Pitch>, signs: Signs) { {names(pitches, signs).join(" ")} }

pub view Choices(pitches: List<Pitch>, signs: Signs) {
  {wording.listed(names(pitches, signs), "or")}
}

pub view Because(why: reason.NoteReason, signs: Signs) { {wording.deduction(why, spelling(signs))} }

pub view Objection(clash: Entry, why: reason.ClashReason, signs: Signs) {
  {wording.objection(clash, why, spelling(signs))}
}

pub view Slip(slip: layout.Slip, signs: Signs) { {wording.slip(slip, spelling(signs))} }

// A cell of the grid and a key of the piano have the note's name in their labels.
pub view GridCell(cell: Cell, mark: Mark, signs: Signs, children: view(), ...div) {
  <div
    role="gridcell"
    aria-label="{wording.place(cell)}: {wording.mark(mark, spelling(signs))}"
    ...
  >
    children()
  </div>
}

pub view PianoKey(pitch: Pitch, signs: Signs, children: view(), ...button) {
  <button aria-label="Enter {spelling(signs).write(pitch)}" ...>children()</button>
}

// A form's notes on a staff, whose lines are 8 apart. `c_height` is how far C is below the top one.
pub view StaffNotes(notes: List<Pitch>, signs: Signs, c_height: Int, sounding: Size?) {
  for step, head in engraving.heads(notes, spelling(signs)) key step {
    <Note
      x={62 + step * 32 + step / 6 * 12}
      y={c_height - head.degree * 4}
      head={head}
      is_sounding={sounding == step}
    />
  }
}

view Note(x: Int, y: Int, head: Head, is_sounding: Bool) {
  <g class="note" class.sounding={is_sounding} transform="translate({x} {y})">
    // Only middle C lies far enough from its staff to need a ledger line.
    if y == 40 { <path class="rule" d="M -9 0 H 9"/> }
    if head.accidental is some(accidental) {
      <text class={accidental.name} x="-7">{accidental.sign}</text>
    }
    <ellipse rx="5.4" ry="3.8" transform="rotate(-20)"/>
  </g>
}

// Returns false if the browser wouldn't copy it.
pub fn copy_table(lines: [List<Pitch?>], signs: Signs) -> Bool {
  cells =
    lines.map(line => line.map(note => note.map(pitch => spelling(signs).write(pitch)) else ""))
  await Clipboard.write(clipboard_text.write(cells))
}
