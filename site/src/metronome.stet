// Turns the screen's frames into the rules' ticks.
import ./rules/ticks { ticks_per_second }

const tick_ms = 1000.0 / F64(ticks_per_second)

// A stall counts as no longer than this, so that it can't skip a singer's warning.
const longest_frame_ms = 250.0

pub type Metronome { last_frame: F64? = none, owed_ms: F64 = 0.0 }
  claim not (@owed_ms > tick_ms)

pub fn Metronome.new() -> Metronome { Metronome {} }

// Waits for a frame, and returns how many ticks have come due.
pub fn Metronome.next_frame(edit self) -> Int { @count_to(await Window.next_frame()) }

fn Metronome.count_to(edit self, now: F64) -> Int {
  // However long a frame took, a singer who tired during it has yet to count as having warned.
  claim result < 10

  elapsed = @owed_ms + min(now - (@last_frame else now), longest_frame_ms)
  @last_frame = now
  @owed_ms = elapsed.floor_mod(tick_ms)
  (elapsed / tick_ms).floor().to_int_clamped()
}
