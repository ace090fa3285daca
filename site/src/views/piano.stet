// One octave of keys, for entering notes without a keyboard.
import icons { Icon }
import ../rules/pitch { Pitch, all_pitches }
import ../spelled
import ../state/cursor
import ../state/editor
import ../state/inquiry
import ../state/notebook
import ../state/player

// Where each key begins, in quarters of a white key.
const left_edges = [0, 3, 4, 7, 8, 12, 15, 16, 19, 20, 23, 24]

pub view Piano() {
  <div class="piano">
    <div class="keys" role="group" aria-label="Piano">
      for pitch in all_pitches() { <Key pitch={pitch}/> }
    </div>
    <button
      class="erase"
      aria-label="Erase"
      on.click={
        editor.backspace()
        cursor.return_focus(event)
      }
    >
      <Icon name={icons.eraser}/>"Erase"
    </button>
  </div>
}

view Key(pitch: Pitch) {
  live would_clash = not inquiry.choices.has(pitch)

  <spelled.PianoKey
    pitch={pitch}
    signs={notebook.signs}
    class="plain key"
    class.black={left_edges[pitch] % 4 != 0}
    class.would-clash={@would_clash}
    style.--pitch={pitch}
    style.--left={left_edges[pitch]}
    aria-description={if @would_clash { some("Would clash") } else { none }}
    on.click={
      player.strike(pitch)
      editor.enter(pitch)
      cursor.return_focus(event)
    }
  >
    <span><spelled.Name pitch={pitch} signs={notebook.signs}/></span>
  </spelled.PianoKey>
}
