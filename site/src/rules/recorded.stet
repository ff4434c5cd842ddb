// A whole recording follows from its piece, its cues and its length. Only proofs use this file.
import ./choir { Cue }
import ./pieces { Piece }
import ./recording { Recording, TimedCue }

// It's none if a cue is out of order or refused, or if anything follows the chord's falling apart.
pub spec fn recorded(piece: Piece, cues: [TimedCue], length: Int) -> Recording? {
  decreases (max(length, 0), cues.size)

  if cues.last() is some(last) and last.tick >= length {
    if last.tick > length { return none }
    return with_cue(try recorded(piece, cues[..cues.size - 1], length), last.cue)
  }

  if length < 0 { return none }
  if length == 0 { blank(piece) } else { with_tick(try recorded(piece, cues, length - 1)) }
}

pub spec fn is_conducted(recording: Recording) -> Bool {
  recorded(recording.choir.piece, recording.cues, recording.length()) == some(recording)
}

fn blank(piece: Piece) -> Recording? { Recording(piece) }

fn with_cue(take recording: Recording, cue: Cue) -> Recording? {
  if recording.has_fallen_apart() { return none }
  if recording.give(cue) { recording } else { none }
}

fn with_tick(take recording: Recording) -> Recording? {
  if recording.has_fallen_apart() { return none }
  recording.advance()
  recording
}

pub proof fn each_tick_was_recorded(piece: Piece, cues: [TimedCue], tick: Int, length: Int) {
  require (cues.last()?.tick else 0) <= tick <= length
  decreases length - tick
  claim if recorded(piece, cues, length) is not none { recorded(piece, cues, tick) is not none }

  if tick < length { each_tick_was_recorded(piece, cues, tick, length - 1) }
}

pub proof fn each_cue_was_recorded(piece: Piece, cues: [TimedCue], length: Int, index: Int) {
  require 0 <= index < cues.size
  decreases cues.size
  claim if recorded(piece, cues, length) is not none {
    recorded(piece, cues[..index + 1], cues[index].tick) is not none
      and recorded(piece, cues[..index], cues[index].tick) is not none
  }

  last = cues.size - 1
  if cues[last].tick <= length { each_tick_was_recorded(piece, cues, cues[last].tick, length) }
  if index < last {
    each_cue_was_recorded(piece, cues[..last], cues[last].tick, index)
  }
}
