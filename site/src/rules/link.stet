// Writes a performance as text that fits in a link, such as "evensong-240-50b41-10a". That's the
// piece, its length in ticks, and its cues. A cue is the ticks since the last one, a singer's
// initial, and the pitch that they cross to, or nothing for a breath.
import ./choir { Cue }
import ./members { Member }
import ./pieces { Piece }
import ./pitch { Pitch }
import ./recording { Recording }
import ./ticks { ticks_per_second }

// Reading a link performs it again, so without a limit one could keep the page busy for ever.
pub const longest_link_ticks = 3600 * ticks_per_second

const initials = ascii_set_where(c => c is 'a'..='l')

pub fn write(recording: Recording) -> Text {
  var text = "{recording.choir.piece.name}-{recording.length()}", last_tick = 0
  for given in recording.cues {
    text += "-{given.tick - last_tick}"
    text += match given.cue {
      :breathe(member) => "{member.initial()}"
      :cross(member, pitch) => "{member.initial()}{pitch}"
    }

    last_tick = given.tick
  }

  text
}

// Gives none unless the text is a performance that could really have been given.
pub fn read(text: Str) -> Recording? {
  words = text.split('-').list()
  [name, digits, ..] = words else return none
  length = try digits.to_int()
  if not (0 < length <= longest_link_ticks) { return none }
  var recording = Recording(try Piece.from_name(name))
  for word in words[2..] {
    (pause, cue) = try read_cue(word)
    if pause > length - recording.length() { return none }
    if not sing_for(edit recording, pause) or not recording.give(cue) { return none }
  }

  ticks_left = length - recording.length()
  if sing_for(edit recording, ticks_left) { recording } else { none }
}

fn read_cue(word: Str) -> (Int, Cue)? {
  at = try word.find_in(initials)
  member = try Member.all.first_where(member => word[at..].starts_with(member.initial()))
  (pause, pitch) = (try word[..at].to_int(), word[at + 1..])
  if pitch.is_empty() { return (pause, Cue.breathe(member)) }
  (pause, Cue.cross(member, try Pitch.of(try pitch.to_int())))
}

// Returns false if the chord would have fallen apart first.
fn sing_for(edit recording: Recording, ticks: Int) -> Bool {
  for _ in 0..ticks {
    if recording.has_fallen_apart() { return false }
    recording.advance()
  }

  true
}
