// The page's way out to the browser's audio. It's a port, so that a test can listen in.
import browser
import sound
import ./hearing { Hearing }
import ./synth { Synth }

// Any later than this, a knock would mark the wrong moment, and is dropped.
const latest_knock = 0.5s

pub port Speakers {
  // A browser allows sound only after a click or a key press, so call this from one.
  wake()

  // `knocks_due` counts every knock since the page opened, so none is lost between calls.
  play(hearing: Hearing, knocks_due: Int)
}

pub data BrowserSpeakers {}

pub BrowserSpeakers is Speakers {
  fn wake(self) { wake_audio() }

  fn play(self, hearing: Hearing, knocks_due: Int) { set_wanted(hearing, knocks_due) }
}

var audio: AudioContext? = none
var wanted = Hearing.silence
var knocks_seen = 0

// When each knock came due, for those that the synthesizer hasn't been given yet.
var waiting_knocks = List<MonotonicTime>()

// A browser that refused is asked again at each wake, but the synthesizer is loaded only once.
var was_refused = false
var lacks_synth = false
var is_overdue = false
pub live is_unavailable = @was_refused or @lacks_synth or @is_overdue

// A browser may stop its audio at any time, as a phone does for a call.
var is_running = false
var has_synth = false
pub live is_audible = @is_running and @has_synth
pub live is_starting = @audio is not none and not @is_audible and not @is_unavailable

fn set_wanted(hearing: Hearing, knocks_due: Int) {
  for _ in @knocks_seen..knocks_due { @waiting_knocks.push(Clock.monotonic()) }
  (@wanted, @knocks_seen) = (hearing, knocks_due)
}

fn take_timely_knocks() -> Int {
  now = Clock.monotonic()
  replace(edit @waiting_knocks, []).count(due => now - due <= latest_knock)
}

action wake_audio() {
  overlap if running

  wait_for_sound()
  @was_refused = not await start_audio()
}

// A browser that blocks sound doesn't refuse. It just never answers.
action wait_for_sound() {
  skip if running

  await sleep(2s)
  @is_overdue = not @is_audible
  await until @is_audible
  @is_overdue = false
}

// Returns false if the browser can't or won't.
fn start_audio() -> Bool {
  if not window.supports("AudioContext") { return false }
  context = @audio else (AudioContext(latency_hint: :balanced) catch _ { return false })
  @audio = context
  await context.resume() catch _ { return false }
  true
}

task run_synth {
  run while @audio is not none

  context = @audio else return
  @is_running = context.state == :running
  context.on_statechange(_ => @is_running = context.state == :running)
  rate = context.sample_rate
  var (node, synth) = await sound.keep(context, () => Synth(rate), Synth.fill, channels: 2) else {
    @lacks_synth = true
    return
  }

  node.connect(context.destination)
  @has_synth = true
  loop {
    knocks = if @is_running { take_timely_knocks() } else { 0 }
    (hearing, seen, was_running) = (@wanted, @knocks_seen, @is_running)
    await synth.run((edit it) => {
      it.play(hearing)
      it.knock(knocks)
    })

    await until @wanted != hearing or @knocks_seen != seen or @is_running != was_running
  }
}
