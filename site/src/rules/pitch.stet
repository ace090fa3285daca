// The twelve pitches, and how they're written. Every rule but the wording and the engraving works
// on numbers alone, and only spelled.stet knows which spelling is chosen.
import json { Json }
import ./signs { Sign }

// The number of semitones above C, in any octave.
pub type Pitch = Int where 0 <= it < 12

pub table Spelling | label: Str {
  sharps           | "Sharps"
  flats            | "Flats"
  numbers          | "Numbers"
}

pub Spelling is Json

// Brings any number of semitones into one octave.
pub fn wrap(semitones: Int) -> Pitch {
  claim (semitones - result) % 12 == 0

  semitones.floor_mod(12)
}

const sharp_names: [Str; 12] = ["C", "C♯", "D", "D♯", "E", "F", "F♯", "G", "G♯", "A", "A♯", "B"]
const flat_names: [Str; 12] = ["C", "D♭", "D", "E♭", "E", "F", "G♭", "G", "A♭", "A", "B♭", "B"]

pub fn Spelling.write(self, pitch: Pitch) -> Text {
  match self {
    :sharps => sharp_names[pitch]
    :flats => flat_names[pitch]
    :numbers => "{pitch}"
  }
}

table letter_pitch(letter: u8) -> Pitch? {
  'C' or 'c' => 0
  'D' or 'd' => 2
  'E' or 'e' => 4
  'F' or 'f' => 5
  'G' or 'g' => 7
  'A' or 'a' => 9
  'B' or 'b' => 11
  else       => none
}

table accidental_shift(sign: Str) -> Int? {
  "" or "♮"  => 0
  "#" or "♯" => 1
  "b" or "♭" => -1
  else       => none
}

// Reads one note in any spelling, such as "F#", "gb", "G♭" or "6". Theorists write 10 as "t".
pub fn read(word: Str) -> Pitch? {
  if word is "t" | "T" { return 10 }
  if word.parse_digits(10) is some(number) {
    return if word.size == "{number}".size { Pitch.of(number) } else { none }
  }

  natural = try letter_pitch(try word.bytes.first())
  wrap(natural + try accidental_shift(word[1..]))
}

// The sharp or the flat after a note's letter, if it has one.
pub fn sign_in(word: Str) -> Sign? {
  match accidental_shift(word[1..]) {
    some(1) => Sign.sharp
    some(-1) => Sign.flat
    else => none
  }
}

const reads_back: Bool = Spelling.all.all(spelling => {
  List.filled_by(12, n => wrap(n)).all(pitch => read(spelling.write(pitch)) == pitch)
})

// However a pitch is spelled, it's read back as the same pitch.
claim reads_back

// A sharp is a semitone above its letter and a flat is one below, however they're typed. A natural
// is the letter itself.
const signs_agree: Bool = ["C", "D", "E", "F", "G", "A", "B"].all(letter => {
  natural = read(letter) else return false
  [Text(letter), letter.lower_ascii()].all(typed => {
    ["", "♮"].all(sign => read(typed + sign) == natural)
      and ["#", "♯"].all(sign => read(typed + sign) == wrap(natural + 1))
      and ["b", "♭"].all(sign => read(typed + sign) == wrap(natural - 1))
  })
})

claim signs_agree
