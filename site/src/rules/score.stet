// A piece that someone has written. Whether it's typed, saved or linked, `read` alone makes one.
import ./chord { Chord }
import ./draft { Draft }
import ./notation { write_chords }

// `text` is what's saved and linked. Its first line is the title, and the rest are the chords.
pub type Score {
  pub readonly title: Text,
  pub readonly chords: List<Chord>,
  pub readonly text: Text,
}
  claim 2 <= @chords.size <= 16
  claim contents(@text) == some((@title, @chords))

fn contents(text: Str) -> (Text, List<Chord>)? {
  (title, chords) = text.cut('\n')
  draft = Draft(title, try chords)
  (draft.title, try draft.chords())
}

// Gives none if the piece breaks any rule.
pub fn read(text: Str) -> Score? {
  claim every score: Score {
    if score.text == text { result == some(score) }
  }

  (title, chords) = try contents(text)
  Score { title, chords, text }
}

pub fn from_draft(draft: Draft) -> Score? {
  read("{draft.title}\n{write_chords(try draft.chords())}")
}

// Their texts may differ, since a link can be written by hand.
pub fn Score.is_identical(self, other: Score) -> Bool {
  @title == other.title and @chords == other.chords
}

// Whether they differ only in their titles, names and spelling.
pub fn Score.sounds_like(self, other: Score) -> Bool {
  claim result
    == (@chords.size == other.chords.size and every index, chord in @chords {
      chord.parts == other.chords[index].parts and chord.loudness == other.chords[index].loudness
    })

  if @chords.size != other.chords.size { return false }
  for index, chord in @chords {
    theirs = other.chords[index]
    if chord.parts != theirs.parts or chord.loudness != theirs.loudness { return false }
  }

  true
}
