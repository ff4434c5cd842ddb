// A chord, and how each of its notes leads to the next chord.
import ./pitch { Note, Pitch, read_note }
import ./singer { Loudness }

// A part is one line of the harmony, and has the same position in each chord of a piece. It's none
// while that line rests. No two parts share a note, or its holes would be listed twice.
pub data Chord { name: Text, parts: List<Pitch?>, spellings: List<Note>, loudness: Loudness }
  where every later, part in parts { part is none or not parts[..later].has(part) }

// Reads notes that are written from the bottom up, with a dash for a rest, as in "F2 C3 - A3".
pub fn Chord.new(name: Str, notes: Str, loudness: Loudness) -> Chord {
  written = notes.split(' ').list().map(word => {
    if word == "-" { none } else { some(read_note(word) else panic("no note has that name")) }
  })

  spellings = written.filter_map(part => part)
  Chord { name, parts: written.map(part => part?.pitch), spellings, loudness }
}

pub fn Chord.spell(self, pitch: Pitch) -> Text {
  @spellings.first_where(note => note.pitch == pitch)?.name
    else panic("a chord spells only its own notes")
}

pub spec fn are_distinct(notes: [Pitch]) -> Bool {
  every later in 0..notes.size {
    every earlier in 0..later { notes[earlier] != notes[later] }
  }
}

// The notes that the chord requires.
pub fn Chord.notes(self) -> List<Pitch> {
  claim every pitch: Pitch { result.has(pitch) == @parts.has(some(pitch)) }
  claim are_distinct(result)

  @parts.filter_map(part => part)
}

// Where the part on this pitch goes next. A pitch that no part carries on from stays as it is.
pub fn Chord.lead(self, pitch: Pitch, next: Chord) -> Pitch {
  claim every index, part in @parts {
    if part == some(pitch) { result == (next.part(index) else pitch) }
  }

  claim @parts.has(some(pitch)) or result == pitch

  part = @parts.find(some(pitch)) else return pitch
  next.part(part) else pitch
}

pub spec fn Chord.lets_in(self, pitch: Pitch, next: Chord) -> Bool {
  any index, part in @parts { part is none and next.part(index) == some(pitch) }
}

// The notes of the parts that rest in this chord and come in with the next.
pub fn Chord.entering(self, next: Chord) -> List<Pitch> {
  claim every pitch: Pitch { result.has(pitch) == @lets_in(pitch, next) }

  var notes = List<Pitch>()
  for index, part in @parts {
    if part is none and next.part(index) is some(pitch) { notes.push(pitch) }
  }

  notes
}

pub fn Chord.part(self, index: Int) -> Pitch? { try @parts.get(index) }

test "each part leads to its own next note, and one that was resting enters" {
  (first, second) = (Chord("C", "C3 - E4 G4", :p), Chord("F/C", "C3 A3 F4 -", :p))
  expect first.notes() == [48, 64, 67]
  expect first.notes().map(pitch => first.lead(pitch, second)) == [48, 65, 67]
  expect first.entering(second) == [57]
}

test "a chord spells its notes as they were written" {
  chord = Chord("D", "D3 Bb3 F#4 G♭5", :p)
  expect chord.notes().map(pitch => chord.spell(pitch)) == ["D3", "B♭3", "F♯4", "G♭5"]
}
