// The performance that's being conducted.
import ./audio/speakers { Speakers }
import ./audio/synth { Hearing }
import ./rules/choir { Choir, Cue }
import ./rules/ticks { ticks_per_second }

const tick_ms = 1000.0 / F64(ticks_per_second)

// A stall counts as no longer than this, so that it can't skip a singer's warning.
const longest_frame_ms = 250.0

pub type Phase = choosing | conducting | paused

pub var phase = Phase.choosing
pub var choir = Choir(:evensong)

live hearing = if @phase == :conducting { Hearing(@choir) } else { Hearing {} }

pub fn begin() {
  Speakers.wake()
  @phase = :conducting
}

pub fn pause() {
  if @phase == :conducting { @phase = :paused }
}

pub fn resume() {
  Speakers.wake()
  if @phase == :paused { @phase = :conducting }
}

pub fn give(cue: Cue) {
  if @phase == :conducting { _ = @choir.follow(cue) }
}

task keep_time {
  run while @phase == :conducting

  var last_frame = await Window.next_frame(), owed_ms = 0.0
  loop {
    now = await Window.next_frame()
    owed_ms += min(now - last_frame, longest_frame_ms)
    last_frame = now
    while owed_ms >= tick_ms {
      owed_ms -= tick_ms
      @choir.advance()
    }
  }
}

task sing {
  restart on @hearing

  Speakers.play(@hearing)
}

task pause_when_hidden {
  loop {
    await Window.wait_for(["visibilitychange"])
    if not Window.is_visible() { pause() }
  }
}
