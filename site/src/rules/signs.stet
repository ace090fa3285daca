// Which of its two names each black key goes by.
import json { Json }
import ./pitch { Pitch }

pub type Sign = sharp | flat

pub const black_keys: [Pitch; 5] = [1, 3, 6, 8, 10]

// There's one sign for each black key, from C up, so a key never has two names at once.
pub type Signs { signs: [Sign; 5] }

pub Sign is Json
pub Signs is Json

pub const all_flat = Signs { signs: [:flat; 5] }

// A white key has none.
pub fn Signs.of(self, pitch: Pitch) -> Sign? { @signs[try black_keys.find(pitch)] }

pub fn Signs.with_sign(self, pitch: Pitch, sign: Sign) -> Signs {
  claim every key: Pitch {
    result.of(key) == if key == pitch and black_keys.has(key) { some(sign) } else { @of(key) }
  }

  var signs = @signs
  if black_keys.find(pitch) is some(key) { signs[key] = sign }
  Signs { signs }
}
