// The place in a finished performance that's being heard again. The session starts and stops it.
import ./knocks
import ./rules/ticks { ticks_per_second }
import ./session

// The tick that the replay has reached.
pub var playhead: Size = 0

pub live is_at_end = @playhead == session.performance.length()

pub fn rewind() { @playhead = 0 }

pub fn seek(tick: Int) {
  claim knocks.count
    == old knocks.count
      + knocks.owed_by_replay(session.phase == :replaying, session.performance.holes, @playhead)
  claim @playhead == max(0, min(tick, session.performance.length()))

  @playhead = tick.clamp(0, session.performance.length())
  if session.phase == :replaying { knocks.add_if_hole_opens(session.performance, @playhead) }
}

// Lets one tick pass.
pub fn advance() {
  // A replay skips no tick, so it passes no hole by.
  claim @playhead == min(old @playhead + 1, session.performance.length())
  claim knocks.count
    == old knocks.count
      + knocks.owed_by_replay(session.phase == :replaying, session.performance.holes, @playhead)

  seek(@playhead + 1)
}

// Plays from a little earlier, so that the ear knows what goes missing.
pub fn hear_moment(tick: Int) {
  seek(tick - 2 * ticks_per_second)
  session.play()
}
