// A chord that the choir can sing, and how each of its notes leads to the next chord.
import ./members { Member }
import ./pitch { Note, Pitch }
import ./seating { Obstacle, ascend, evenest_seating, find_seating, is_seating, is_singable }
import ./singer { Loudness }

// A part is one line of the harmony, and has the same position in each chord of a piece. It's none
// while that line rests.
pub type Chord {
  pub readonly name: Text,
  pub readonly parts: List<Pitch?>,
  pub readonly loudness: Loudness,
  spellings: List<Note>,
}
  // No two parts share a note, or its holes would be listed twice.
  claim every later, part in @parts { part is none or not @parts[..later].has(part) }
  claim ascend(sounding(@parts)) and is_singable(sounding(@parts))

// Why a chord is refused, in words for whoever wrote it.
pub data Fault { reason: Text }

pub fn Fault.new(reason: Str) -> Fault { Fault { reason } }

spec fn sounding(parts: [Pitch?]) -> [Pitch] { parts.filter_map(part => part) }

// `written` is the parts from the bottom up.
pub fn Chord.new(name: Str, written: [Note?], loudness: Loudness) -> Chord fails Fault {
  spec pitches = sounding(written.map(part => part?.pitch))
  claim succeeds == (ascend(pitches) and is_singable(pitches))
  claim if succeeds { result.parts == written.map(part => part?.pitch) }

  (parts, spellings) = (written.map(part => part?.pitch), written.filter_map(part => part))
  notes = parts.filter_map(part => part)
  for index in 1..notes.size {
    if notes[index] <= notes[index - 1] {
      fail Fault("{spellings[index].name} isn't above {spellings[index - 1].name}.")
    }
  }

  _ = find_seating(notes) catch obstacle { fail Fault(explain(obstacle, spellings)) }
  Chord { name, parts, loudness, spellings }
}

fn explain(obstacle: Obstacle, spellings: [Note]) -> Text {
  match obstacle {
    :out_of_reach(pitch) => "Nobody can reach {spell(pitch, spellings)}."
    :no_note_for(members) => "{listed(members.map(member => member.title))} can't reach any note."
    :too_few_singers(notes) => {
      able = Member.all.filter(member => notes.any(note => member.can_reach(note)))
      names = listed(notes.map(note => spell(note, spellings)))
      "{names} each need a singer, and only {listed(able.map(member => member.title))} can reach them."
    }
  }
}

// Gives "Abe, Boris and Caleb".
fn listed(names: [Text]) -> Text {
  if names.size < 2 { return names.join("") }
  "{names[..names.size - 1].join(", ")} and {names[names.size - 1]}"
}

fn spell(pitch: Pitch, spellings: [Note]) -> Text {
  spellings.first_where(note => note.pitch == pitch)?.name else panic("the chord has that note")
}

pub fn Chord.spell(self, pitch: Pitch) -> Text { spell(pitch, @spellings) }

// The note that each member takes when a fresh choir begins on this chord, from Abe to Lucia.
pub fn Chord.seating(self) -> List<Pitch> {
  claim is_seating(result, @notes())

  evenest_seating(@notes())
}

pub spec fn are_distinct(notes: [Pitch]) -> Bool {
  every later in 0..notes.size {
    every earlier in 0..later { notes[earlier] != notes[later] }
  }
}

// The notes that the chord requires.
pub fn Chord.notes(self) -> List<Pitch> {
  claim every pitch: Pitch { result.has(pitch) == @parts.has(some(pitch)) }
  claim are_distinct(result)

  @parts.filter_map(part => part)
}

// Where the part on this pitch goes next. A pitch that no part carries on from stays as it is.
pub fn Chord.lead(self, pitch: Pitch, next: Chord) -> Pitch {
  claim every index, part in @parts {
    if part == some(pitch) { result == (next.part(index) else pitch) }
  }

  claim @parts.has(some(pitch)) or result == pitch

  part = @parts.find(some(pitch)) else return pitch
  next.part(part) else pitch
}

pub spec fn Chord.lets_in(self, pitch: Pitch, next: Chord) -> Bool {
  any index, part in @parts { part is none and next.part(index) == some(pitch) }
}

// The notes of the parts that rest in this chord and come in with the next.
pub fn Chord.entering(self, next: Chord) -> List<Pitch> {
  claim every pitch: Pitch { result.has(pitch) == @lets_in(pitch, next) }

  var notes = List<Pitch>()
  for index, part in @parts {
    if part is none and next.part(index) is some(pitch) { notes.push(pitch) }
  }

  notes
}

pub fn Chord.part(self, index: Int) -> Pitch? { try @parts.get(index) }
