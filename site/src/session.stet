// The performance that's being conducted or heard again, the phase that it's in, and its clock.
import ./audio/speakers { Speakers }
import ./bests
import ./choice
import ./knocks
import ./latest
import ./metronome { Metronome }
import ./replay
import ./rules/choir { Choir, Cue }
import ./rules/coach { advise, ticks_between_cues }
import ./rules/recording { Recording }

pub type Phase = choosing | conducting | paused | reviewing | replaying
pub type Conductor = player | coach | friend

pub var phase = Phase.choosing
pub var conductor = Conductor.player
pub var is_new_best = false

// The latest performance to be begun or opened. The first screen doesn't show it.
pub var performance = Recording(:evensong)

pub live is_under_way = @phase is :conducting | :paused
pub live is_over = @phase is :reviewing | :replaying
pub live takes_cues = @phase == :conducting and @conductor == :player
pub live is_sounding = @phase is :conducting | :replaying

// The choir that's seen and heard.
pub live on_stage = match @phase {
  :choosing => Choir(choice.piece)
  :conducting | :paused => @performance.choir
  :reviewing | :replaying => @performance.choir_at(replay.playhead)
}

pub fn show_pieces() { @phase = :choosing }

// Begins the piece that's on the stage, which is the chosen one, or the one that's being reviewed.
pub fn begin(who: Conductor) {
  Speakers.wake()
  load(Recording(@on_stage.piece), who, :conducting)
}

pub fn review(take recording: Recording, who: Conductor) {
  pause()
  choice.choose_card_of(recording.choir.piece)
  load(recording, who, :reviewing)
}

fn load(take recording: Recording, who: Conductor, next: Phase) {
  replay.rewind()
  @is_new_best = false
  (@performance, @conductor, @phase) = (recording, who, next)
}

pub fn give(cue: Cue) {
  if @takes_cues { _ = @performance.give(cue) }
}

pub fn pause() {
  if @phase == :conducting {
    @phase = :paused
    save()
  }

  if @phase == :replaying { @phase = :reviewing }
}

pub fn play() {
  if @phase == :choosing { return }
  Speakers.wake()
  if not @is_sounding { resume() }
}

fn resume() {
  claim knocks.count
    == old knocks.count
      + knocks.owed_by_replay(@phase == :replaying, @performance.holes, replay.playhead)

  if replay.is_at_end { replay.rewind() }
  @phase = if @is_over { :replaying } else { :conducting }
  if @phase == :replaying { knocks.add_if_hole_opens(@performance, replay.playhead) }
}

pub fn toggle_pause() {
  if @is_sounding { pause() } else { play() }
}

pub fn finish() {
  // A performance that ends before its first tick leaves nothing to hear.
  @phase = if @performance.length() == 0 { :choosing } else { :reviewing }
  save()
}

// This is done whenever the conducting stops, since a pause may turn out to be the end.
fn save() {
  if @conductor != :player or @performance.length() == 0 { return }
  if bests.offer(@performance, choice.saved_id) { @is_new_best = true }
  latest.keep(@performance)
}

fn let_coach_conduct() {
  if @performance.length() % ticks_between_cues != 0 { return }
  if advise(@performance.choir) is some(advice) { _ = @performance.give(advice.cue()) }
}

fn pass_tick() {
  if @phase == :conducting {
    if @conductor == :coach { let_coach_conduct() }
    record_tick()
    if @performance.has_fallen_apart() { finish() }
  } else if @phase == :replaying {
    replay.advance()
    if replay.is_at_end { @phase = :reviewing }
  }
}

fn record_tick() {
  // A conductor gets a knock exactly when the list of holes grows.
  claim knocks.count
    == old knocks.count + min(1, @performance.holes.size - old @performance.holes.size)

  @performance.advance()

  // Until a tick is over, another cue could cover its missing note, and there'd be no hole.
  knocks.add_if_hole_opens(@performance, @performance.length() - 1)
}

task keep_time {
  run while @is_sounding

  var beat = Metronome()
  loop {
    due = await beat.next_frame()
    for _ in 0..due { pass_tick() }
  }
}

// The first screen always has a card chosen, whatever any tab deletes.
task leave_deleted_piece {
  run while @phase == :choosing and choice.is_deleted

  choice.choose_first()
}

task pause_when_hidden {
  loop {
    await Window.wait_for(["visibilitychange"])
    if not Window.is_visible() { pause() }
  }
}

// Nobody could hear a warning, so the choir waits.
task pause_when_sound_stops {
  loop {
    await until speakers.is_audible
    await until not speakers.is_audible
    pause()
  }
}
