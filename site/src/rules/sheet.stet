// What someone has typed. Deduced notes are never stored, so none can outlive its cause.
import json { Json }
import ./pitch { Pitch }
import ./row { Cell, Entry, all_cells }
import ./signs { Sign, Signs, all_flat, black_keys }

// A note as it was typed or pasted. A number, a plain letter or a key of the piano has no sign.
pub data Written { entry: Entry, sign: Sign? = none }

// The entries are oldest first, which decides who gives way in a clash. `signs` has the one that
// each black key was last written with.
pub type Sheet { pub readonly entries: List<Entry>, pub readonly signs: Signs = all_flat }
  // allow(slow-guard): There are only 144 cells, so a repeat comes within 145 entries.
  claim every later in 0..@entries.size {
    every earlier in 0..later { @entries[earlier].cell != @entries[later].cell }
  }

pub Sheet is Json

pub fn Sheet.new(signs: Signs = all_flat) -> Sheet {
  claim result.entries.is_empty() and result.signs == signs

  Sheet { entries: [], signs }
}

pub fn Sheet.without(self, cells: [Cell]) -> Sheet {
  claim result.entries == @entries.filter(entry => not cells.has(entry.cell))
  claim result.signs == @signs

  Sheet { ..self, entries: @entries.filter(entry => not cells.has(entry.cell)) }
}

// Replaces whatever was in the entry's cell. A note that's typed again keeps its age.
pub fn Sheet.with_entry(self, entry: Entry) -> Sheet {
  claim every other: Entry {
    result.entries.has(other)
      == if other.cell == entry.cell { other == entry } else { @entries.has(other) }
  }

  claim if @entries.has(entry) {
    result.entries == @entries
  } else {
    result.entries == @entries.filter(other => other.cell != entry.cell) + [entry]
  }

  claim result.signs == @signs

  if @entries.has(entry) { return self }
  Sheet { ..self, entries: @without([entry.cell]).entries + [entry] }
}

pub fn Sheet.with_entries(self, entries: [Entry]) -> Sheet {
  claim result.signs == @signs

  var sheet = self
  for entry in entries { sheet = sheet.with_entry(entry) }
  sheet
}

spec fn signs_given(notes: [Written], key: Pitch) -> [Sign?] {
  notes.filter(note => note.entry.pitch == key and note.sign is not none).map(note => note.sign)
}

// Enters the notes, and names each black key by the last of them that gives it a sign.
pub fn Sheet.with_written(self, notes: [Written]) -> Sheet {
  claim result.entries == @with_entries(notes.map(note => note.entry)).entries
  claim every key in black_keys {
    result.signs.of(key) == (signs_given(notes, key).last() else @signs.of(key))
  }

  var signs = @signs
  for at, note in notes {
    invariant every key in black_keys {
      signs.of(key) == (signs_given(notes[..at], key).last() else @signs.of(key))
    }

    if note.sign is some(sign) { signs = signs.with_sign(note.entry.pitch, sign) }
  }

  Sheet { ..@with_entries(notes.map(note => note.entry)), signs }
}

// The cells whose entries aren't the same in both sheets.
pub fn Sheet.differences(self, other: Sheet) -> List<Cell> {
  changed = (@entries + other.entries).filter(it => @entries.has(it) != other.entries.has(it))
  all_cells().filter(cell => changed.any(it => it.cell == cell))
}

// Puts an entry ahead of all the others, so that it can't lose a clash.
pub fn Sheet.with_oldest(self, entry: Entry) -> Sheet {
  claim result.entries == [entry] + @entries.filter(other => other.cell != entry.cell)
  claim result.signs == @signs

  Sheet { ..self, entries: [entry] + @without([entry.cell]).entries }
}

// Puts some of the entries ahead of the rest. Each group keeps its own order.
pub fn Sheet.favoring(self, favored: [Entry]) -> Sheet {
  claim result.entries
    == @entries.filter(it => favored.has(it)) + @entries.filter(it => not favored.has(it))
  claim every entry: Entry { result.entries.has(entry) == @entries.has(entry) }
  claim result.signs == @signs

  Sheet {
    ..self,
    entries: @entries.filter(it => favored.has(it)) + @entries.filter(it => not favored.has(it)),
  }
}
