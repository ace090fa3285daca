// The twelve pitches, and how they're written. Every rule but the wording and the engraving works
// on numbers alone, and only spelled.stet knows which spelling is chosen.
import json { Json }
import ./signs { Sign, Signs, black_keys }

// The number of semitones above C, in any octave.
pub type Pitch = Int where 0 <= it < 12

// From C up.
pub fn all_pitches() -> [Pitch; 12] {
  claim every pitch: Pitch { result[pitch] == pitch and result.has(pitch) }
  claim result.all_distinct(pitch => pitch)

  [0, 1, 2, 3, 4, 5, 6, 7, 8, 9, 10, 11]
}

pub type Spelling = sharps | flats | numbers | as_typed(Signs)

// The spellings that can be picked. The choice stays as sheets come and go, each with its own
// signs.
pub table Choice | label: Str {
  sharps         | "Sharps"
  flats          | "Flats"
  numbers        | "Numbers"
  as_typed       | "As typed"
}

pub Choice is Json

pub fn Choice.spelling(self, signs: Signs) -> Spelling {
  match self {
    :sharps => :sharps
    :flats => :flats
    :numbers => :numbers
    :as_typed => :as_typed(signs)
  }
}

// Brings any number of semitones into one octave.
pub fn wrap(semitones: Int) -> Pitch {
  claim (semitones - result) % 12 == 0

  semitones.floor_mod(12)
}

const sharp_names: [Str; 12] = ["C", "C♯", "D", "D♯", "E", "F", "F♯", "G", "G♯", "A", "A♯", "B"]
const flat_names: [Str; 12] = ["C", "D♭", "D", "E♭", "E", "F", "G♭", "G", "A♭", "A", "B♭", "B"]

// Whether this pitch, if it's a black key, is written as the flat of the letter above it.
pub fn Spelling.uses_flat(self, pitch: Pitch) -> Bool {
  match self {
    :sharps | :numbers => false
    :flats => true
    :as_typed(signs) => signs.of(pitch) == Sign.flat
  }
}

pub fn Spelling.write(self, pitch: Pitch) -> Text {
  if self is :numbers { return "{pitch}" }
  if @uses_flat(pitch) { flat_names[pitch] } else { sharp_names[pitch] }
}

table letter_pitch(letter: u8) -> Pitch? {
  'C' or 'c' => 0
  'D' or 'd' => 2
  'E' or 'e' => 4
  'F' or 'f' => 5
  'G' or 'g' => 7
  'A' or 'a' => 9
  'B' or 'b' => 11
  else       => none
}

table accidental_shift(sign: Str) -> Int? {
  "" or "♮"  => 0
  "#" or "♯" => 1
  "b" or "♭" => -1
  else       => none
}

// Whether this is a sharp, a flat or a natural.
pub fn is_sign(key: Str) -> Bool { not key.is_empty() and accidental_shift(key) is not none }

// The white key of the letter that a word begins with, if that's a note's letter.
pub fn natural_of(word: Str) -> Pitch? { letter_pitch(try word.bytes.first()) }

// Reads one note in any spelling, such as "F#", "gb", "G♭" or "6".
pub fn read(word: Str) -> Pitch? { read_number(word) else read_name(word) }

// Theorists write 10 as "t". No note is named that, so it's a number anywhere.
pub fn read_number(word: Str) -> Pitch? {
  if word is "t" | "T" { return 10 }
  number = try word.parse_digits(10)
  if word.size == "{number}".size { Pitch.of(number) } else { none }
}

pub fn read_name(word: Str) -> Pitch? {
  natural = try natural_of(word)
  wrap(natural + try accidental_shift(word[1..]))
}

// The sharp or the flat after a note's letter, if it has one.
pub fn sign_in(word: Str) -> Sign? {
  match accidental_shift(word[1..]) {
    some(1) => Sign.sharp
    some(-1) => Sign.flat
    else => none
  }
}

const reads_back: Bool = [Spelling.sharps, :flats, :numbers].all(spelling => {
  List.filled_by(12, n => wrap(n)).all(pitch => read(spelling.write(pitch)) == pitch)
})

// However a pitch is spelled, it's read back as the same pitch.
claim reads_back

// That goes for any sheet's own names too, since each is one of those.
pub proof fn a_name_as_typed_is_the_sharp_or_the_flat(signs: Signs, pitch: Pitch) {
  claim Spelling.as_typed(signs).write(pitch)
    == if signs.of(pitch) == Sign.sharp {
      Spelling.sharps.write(pitch)
    } else {
      Spelling.flats.write(pitch)
    }
}

// The two names of a black key are a letter with a sharp and a letter with a flat, and a white
// key's one name is a letter alone.
const names_have_their_signs: Bool = List.filled_by(12, n => wrap(n)).all(pitch => {
  (sharp, flat) = (Spelling.sharps.write(pitch), Spelling.flats.write(pitch))
  if black_keys.has(pitch) {
    sharp[1..] == "♯" and flat[1..] == "♭"
  } else {
    sharp == flat and sharp.size == 1
  }
})

claim names_have_their_signs

// A sharp is a semitone above its letter and a flat is one below, however they're typed. A natural
// is the letter itself.
const signs_agree: Bool = ["C", "D", "E", "F", "G", "A", "B"].all(letter => {
  natural = read(letter) else return false
  [Text(letter), letter.lower_ascii()].all(typed => {
    ["", "♮"].all(sign => read(typed + sign) == natural)
      and ["#", "♯"].all(sign => read(typed + sign) == wrap(natural + 1))
      and ["b", "♭"].all(sign => read(typed + sign) == wrap(natural - 1))
  })
})

claim signs_agree
