import ./audio/speakers { BrowserSpeakers, Speakers }
import ./keys
import ./session
import ./views/stage { Stage }

with Speakers = BrowserSpeakers {}

view Page() {
  <main class="dark" class.moving={session.phase == :conducting} on.keydown={keys.press(event)}>
    <header>
      <h1>"The Unbroken Chord"</h1>
      match session.phase {
        :choosing => <button on.click={session.begin()}>"Begin"</button>
        :conducting => <button on.click={session.pause()}>"Pause"</button>
        :paused => <button on.click={session.resume()}>"Resume"</button>
      }
    </header>
    if speakers.is_unavailable {
      <p class="alert warning" role="alert">
        "This browser won't play the choir here, so watch the robes for a warning. Sound needs https."
      </p>
    }
    <Stage
      choir={session.choir}
      takes_cues={session.phase == :conducting}
      on.cue={session.give(value)}
    />
  </main>
}
