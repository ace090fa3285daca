import icons { Icon }
import ../state/player { Piece }

// Plays a piece, or stops it if it's playing. `name` says what the piece is.
pub view PlayButton(piece: Piece, name: Text, on.press, children: view(), ...button) {
  live is_playing = player.is_playing(piece)

  <button
    aria-label={if @is_playing { "Stop {name}" } else { "Play {name}" }}
    on.click={
      player.toggle(piece)
      on.press()
    }
    ...
  >
    <Icon name={if @is_playing { icons.square } else { icons.play }}/>
    children()
  </button>
}
