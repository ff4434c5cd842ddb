// The page's way out to the browser's audio. It's a port, so that a test can listen in.
import browser
import sound
import ./synth { Hearing, Synth }

pub port Speakers {
  // A browser allows sound only after a click or a key press, so call this from one.
  wake()
  play(hearing: Hearing)
}

pub data BrowserSpeakers {}

pub BrowserSpeakers is Speakers {
  fn wake(self) { wake_audio() }

  fn play(self, hearing: Hearing) { set_wanted(hearing) }
}

pub var is_unavailable = false
var audio: AudioContext? = none
var wanted = Hearing {}

fn set_wanted(hearing: Hearing) { @wanted = hearing }

action wake_audio() {
  overlap if running

  if not window.supports("AudioContext") {
    @is_unavailable = true
    return
  }

  context = @audio else AudioContext(latency_hint: :balanced)
  @audio = context
  await context.resume() catch _ { @is_unavailable = true }
}

task run_synth {
  run while @audio is not none

  context = @audio else return
  rate = context.sample_rate
  var (node, synth) = await sound.keep(context, () => Synth(rate), Synth.fill, channels: 2) else {
    @is_unavailable = true
    return
  }

  node.connect(context.destination)
  loop {
    hearing = @wanted
    await synth.run((edit it) => it.play(hearing))
    await until @wanted != hearing
  }
}
