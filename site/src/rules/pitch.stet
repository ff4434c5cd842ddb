// Pitches, and how they're written and tuned.

// A MIDI note number, which counts semitones. Middle C is 60.
pub type Pitch = Int where 0 <= it <= 127

// A pitch, and one way to spell it. The name has ♯ and ♭, however they were typed.
pub data Note { pitch: Pitch, name: Text }

// How many semitones a letter is above the C that begins its octave.
table semitones_above_c(letter: u8) -> Int? {
  'C'  => 0
  'D'  => 2
  'E'  => 4
  'F'  => 5
  'G'  => 7
  'A'  => 9
  'B'  => 11
  else => none
}

// Reads a word such as "B♭3" or "F#4". The octave is the letter's, so B#3 sounds as C4.
pub fn read_note(word: Str) -> Note? {
  natural = try semitones_above_c(try word.bytes.first())
  octave = try (try word.bytes.last()).to_digit(10)
  (shift, sign) = match word[1..word.size - 1] {
    "" => (0, "")
    "#" | "♯" => (1, "♯")
    "b" | "♭" => (-1, "♭")
    else => return none
  }

  Note {
    pitch: try Pitch.of(12 * (Int(octave) + 1) + natural + shift),
    name: "{word[..1]}{sign}{octave}",
  }
}

const letters: List<Text> = ["C", "C♯", "D", "E♭", "E", "F", "F♯", "G", "A♭", "A", "B♭", "B"]

// Names a pitch that has no chord to spell it.
pub fn usual_name(pitch: Pitch) -> Text { "{letters[pitch % 12]}{pitch / 12 - 1}" }

// Reads a name that's written in the source.
pub fn note(name: Str) -> Pitch { read_note(name)?.pitch else panic("no note has that name") }

// The pitch may lie between two semitones, as a flat or sliding voice does.
pub fn hertz(pitch: F64) -> F64 { 440.0 * ((pitch - 69.0) / 12.0).exp2() }

expect note("C4") == 60 and note("B♭2") == 46 and note("A4") == 69
expect usual_name(60) == "C4" and usual_name(46) == "B♭2"
expect read_note("B#3") == some(Note { pitch: 60, name: "B♯3" })
expect read_note("Cb4") == some(Note { pitch: 59, name: "C♭4" })
expect read_note(each("", "C", "4", "H3", "c4", "C##4", "C#b4", "C44", "C-1", "C♯", "♯4")) is none
expect hertz(69.0) == 440.0 and hertz(57.0) == 220.0
