// Pitches, and how they're written and tuned.

// A MIDI note number, which counts semitones. Middle C is 60.
pub type Pitch = Int where 0 <= it <= 127

// Every piece is in a flat key, so one spelling is enough.
const letters: List<Text> = ["C", "D♭", "D", "E♭", "E", "F", "G♭", "G", "A♭", "A", "B♭", "B"]

pub fn note_name(pitch: Pitch) -> Text { "{letters[pitch % 12]}{pitch / 12 - 1}" }

// Reads a name that's written in the source, such as "B♭3".
pub fn note(name: Str) -> Pitch {
  for pitch in 0..=127 {
    if note_name(pitch) == name { return pitch }
  }

  panic("no note has that name")
}

// The pitch may lie between two semitones, as a flat or sliding voice does.
pub fn hertz(pitch: F64) -> F64 { 440.0 * ((pitch - 69.0) / 12.0).exp2() }

expect note_name(60) == "C4" and note_name(46) == "B♭2"
expect note("A4") == 69
expect hertz(69.0) == 440.0 and hertz(57.0) == 220.0
