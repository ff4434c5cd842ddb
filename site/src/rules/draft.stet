// A piece as it's typed, with whatever is wrong with it.
import ./chord { Chord }
import ./notation { read_chord, without_spare_spaces }

const longest_title = 40
const fewest_chords = 2
const most_chords = 16

// A line that isn't blank, numbered as it is in the text. It has both a chord and a fault if the
// chord is good by itself, but has the wrong number of parts.
pub data Line { key number: Int, chord: Chord? = none, fault: Text? = none }

pub data Draft { title: Text, lines: List<Line> }

pub fn Draft.new(title: Str, chords: Str) -> Draft {
  var lines = List<Line>()
  for index, text in chords.split('\n').list() {
    if not without_spare_spaces(text).is_empty() { lines.push(read_line(index + 1, text)) }
  }

  mark_odd_lines(edit lines)
  Draft { title: without_spare_spaces(title), lines }
}

fn read_line(number: Int, text: Str) -> Line {
  chord = read_chord(text) catch fault { return Line { number, fault: fault.reason } }
  Line { number, chord }
}

// The commonest number of parts is taken to be right, so that one slip marks only its own line.
fn mark_odd_lines(edit lines: [Line]) {
  var tally = Map<Int, Int>()
  for line in lines {
    if line.chord is some(chord) { tally.get_or_insert(chord.parts.size, 0) += 1 }
  }

  (usual, _) = tally.map((parts, count) => (parts, count)).max_by(((_, count)) => count) else return
  model = lines.first_where(line => line.chord?.parts.size == some(usual))?.number else return
  for edit line in lines {
    if line.chord is some(chord) and chord.parts.size != usual {
      line.fault = "“{chord.name}” has {chord.parts.size} parts, but line {model} has {usual}."
    }
  }
}

pub fn Draft.title_fault(self) -> Text? {
  length = @title.char_count()
  if length == 0 { return "It needs a title." }
  if length <= longest_title { return none }
  "A title has up to {longest_title} characters, and this has {length}."
}

pub fn Draft.length_fault(self) -> Text? {
  if fewest_chords <= @lines.size <= most_chords { return none }
  "A piece has {fewest_chords} to {most_chords} chords, and this has {@lines.size}."
}

// Gives none if there's any fault.
pub fn Draft.chords(self) -> List<Chord>? {
  if @title_fault() is not none or @length_fault() is not none { return none }
  var chords = List<Chord>()
  for line in @lines {
    if line.fault is not none { return none }
    chords.push(try line.chord)
  }

  chords
}
