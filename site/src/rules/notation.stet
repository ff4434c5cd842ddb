// A chord as a line of text, such as "Fmaj7: F2 C3 A3 E4 - C5 p".
import unicode
import ./chord { Chord, Fault }
import ./pitch { Note, read_note }
import ./singer { Loudness }

const longest_name = 12
const fewest_parts = 2
const most_parts = 10

pub fn without_spare_spaces(text: Str) -> Text { unicode.words(text).join(" ") }

pub fn read_chord(line: Str) -> Chord fails Fault {
  (before, some(after)) = line.cut_last(':')
    else fail Fault("“{without_spare_spaces(line)}” has no colon after its name.")

  name = read_name(before)
  words = unicode.words(after)
  last = words.last() else fail Fault("“{name}” has no notes and no loudness.")
  var parts = List<Note?>()
  for word in words[..words.size - 1] { parts.push(read_part(word)) }
  loudness = Loudness.from_name(last)
    else fail Fault("It ends with “{last}”, and not with a loudness: p, mp, mf, f, ff or fff.")

  if not (fewest_parts <= parts.size <= most_parts) {
    fail Fault("A chord has {fewest_parts} to {most_parts} parts, and “{name}” has {parts.size}.")
  }

  Chord(name, parts, loudness)
}

fn read_name(text: Str) -> Text fails Fault {
  name = without_spare_spaces(text)
  if name.is_empty() { fail Fault("It has no name before its colon.") }
  if name.has(':') { fail Fault("The name “{name}” has a colon in it.") }
  if name.char_count() > longest_name {
    fail Fault("The name “{name}” has more than {longest_name} characters.")
  }

  name
}

// Gives none for a rest. A phone's keyboard may make its dash a long one.
fn read_part(word: Str) -> Note? fails Fault {
  if word is "-" | "–" | "—" { return none }
  read_note(word) else fail Fault("“{word}” isn't a note, such as C4, F#2 or Bb3.")
}

pub fn write_chords(chords: [Chord]) -> Text { chords.map(write_chord).join("\n") }

fn write_chord(chord: Chord) -> Text {
  parts = chord.parts.map(part => part.map(pitch => chord.spell(pitch)) else "-")
  "{chord.name}: {parts.join(" ")} {chord.loudness.name}"
}
