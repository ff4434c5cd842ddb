// The performance that's being conducted, or heard again.
import ./audio/speakers { Speakers }
import ./audio/synth { Hearing }
import ./metronome { Metronome }
import ./rules/choir { Cue }
import ./rules/recording { Recording }

pub type Phase = choosing | conducting | paused | reviewing | replaying

pub var phase = Phase.choosing
pub var performance = Recording(:evensong)

// The tick that the replay has reached.
pub var playhead: Size = 0

pub live is_over = @phase is :reviewing | :replaying
pub live is_sounding = @phase is :conducting | :replaying

// The choir that's seen and heard.
pub live on_stage = if @is_over { @performance.choir_at(@playhead) } else { @performance.choir }
live hearing = if @is_sounding { Hearing(@on_stage) } else { Hearing {} }

pub fn begin() {
  Speakers.wake()
  @performance = Recording(@performance.choir.piece)
  @playhead = 0
  @phase = :conducting
}

pub fn give(cue: Cue) {
  if @phase == :conducting { _ = @performance.give(cue) }
}

pub fn pause() {
  if @phase == :conducting { @phase = :paused }
  if @phase == :replaying { @phase = :reviewing }
}

pub fn play() {
  if @phase == :choosing { return }
  Speakers.wake()
  if @playhead == @performance.length() { @playhead = 0 }
  @phase = if @is_over { :replaying } else { :conducting }
}

pub fn toggle_pause() {
  if @is_sounding { pause() } else { play() }
}

// A performance that ends before its first tick leaves nothing to hear.
pub fn finish() {
  @phase = if @performance.length() == 0 { :choosing } else { :reviewing }
}

pub fn seek(tick: Int) { @playhead = tick.clamp(0, @performance.length()) }

fn pass_tick() {
  if @phase == :conducting {
    @performance.advance()
    if @performance.has_fallen_apart() { finish() }
  } else if @phase == :replaying {
    seek(@playhead + 1)
    if @playhead == @performance.length() { pause() }
  }
}

task keep_time {
  run while @is_sounding

  var beat = Metronome {}
  loop {
    due = await beat.next_frame()
    for _ in 0..due { pass_tick() }
  }
}

task sing {
  restart on @hearing

  Speakers.play(@hearing)
}

task pause_when_hidden {
  loop {
    await Window.wait_for(["visibilitychange"])
    if not Window.is_visible() { pause() }
  }
}
