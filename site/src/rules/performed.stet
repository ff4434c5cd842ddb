// What a list of cues means, stated as plainly as possible. Only proofs use this file.
import ./choir { Choir, Cue }
import ./pieces { Piece }
import ./recording { TimedCue }

// The choir that sounds at a tick, if it sings from the top and follows each cue at its time.
pub spec fn performed(piece: Piece, cues: [TimedCue], tick: Int) -> Choir? {
  decreases (max(tick, 0), cues.size, 1)

  if cues.last() is some(last) and last.tick >= tick {
    earlier = performed(piece, cues[..cues.size - 1], tick)
    return if last.tick > tick { earlier } else { after_cue(try earlier, last.cue) }
  }

  arriving(piece, cues, tick)
}

// The same choir before that tick's own cues.
pub spec fn arriving(piece: Piece, cues: [TimedCue], tick: Int) -> Choir? {
  decreases (max(tick, 0), cues.size, 0)

  if tick <= 0 { at_start(piece) } else { after_tick(try performed(piece, cues, tick - 1)) }
}

// A recursive spec can only call code whose result is optional. These always give a choir.
fn at_start(piece: Piece) -> Choir? { Choir(piece) }

pub fn after_cue(take choir: Choir, cue: Cue) -> Choir? {
  _ = choir.follow(cue)
  choir
}

pub fn after_tick(take choir: Choir) -> Choir? {
  choir.advance()
  choir
}

pub proof fn later_cues_are_unheard(piece: Piece, cues: [TimedCue], count: Int, tick: Int) {
  require 0 <= count <= cues.size
  require every later in count..cues.size { cues[later].tick > tick }
  claim performed(piece, cues, tick) == performed(piece, cues[..count], tick)

  if count < cues.size {
    later_cues_are_unheard(piece, cues[..cues.size - 1], count, tick)
  }
}
