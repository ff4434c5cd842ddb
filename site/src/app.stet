// The Unbroken Chord: conduct a choir through one endless chord.
import icons { Icon }
import ./audio/speakers { BrowserSpeakers, Speakers }
import ./keys
import ./session
import ./views/podium { Podium }
import ./views/review { Review }
import ./views/stage { Stage }

with Speakers = BrowserSpeakers {}

view Page() {
  <main class="dark" class.moving={session.is_sounding} on.keydown={keys.press(event)}>
    <header>
      <h1>"The Unbroken Chord"</h1>
      <Controls/>
    </header>
    if speakers.is_unavailable {
      <p class="alert warning" role="alert">
        "This browser won't play the choir here, so watch the robes for a warning. Sound needs https."
      </p>
    }
    if session.is_over { <Review/> } else { <Concert/> }
  </main>
}

view Controls() {
  if session.phase == :choosing { <button on.click={session.begin()}>"Begin"</button> }
  if session.phase is :conducting | :paused {
    <button
      class="ghost"
      aria-label={if session.is_sounding { "Pause" } else { "Resume" }}
      on.click={session.toggle_pause()}
    >
      <Icon name={if session.is_sounding { icons.pause } else { icons.play }}/>
    </button>
    <button on.click={session.finish()}>"Finish"</button>
  }
}

view Concert() {
  <Podium performance={session.performance}/>
  <div class="concert">
    <Stage
      choir={session.on_stage}
      takes_cues={session.phase == :conducting}
      on.cue={session.give(value)}
    />
    if session.phase == :paused {
      <div class="veil">
        <h2>"The choir is waiting"</h2>
        <button class="primary" on.click={session.play()}>"Carry on"</button>
      </div>
    }
  </div>
}
