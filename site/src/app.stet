// The Unbroken Chord: conduct a choir through one endless chord.
import icons { Icon }
import widgets/dialog
import widgets/toasts
import ./audio/speakers { BrowserSpeakers, Speakers }
import ./keys
import ./knocks
import ./my_pieces
import ./replay
import ./session
import ./soundtrack
import ./views/concert { Concert }
import ./views/editor { Editor }
import ./views/help { Help }
import ./views/podium { Podium }
import ./views/program { Program }
import ./views/review { Review }

with Speakers = BrowserSpeakers {}

// A piece is deleted only after a yes.
claim before my_pieces.remove(_) { dialog.confirm returned true }

// Nothing goes round the claims that these functions make on what's heard.
claim never uses Speakers.play except [soundtrack.play]
claim never uses knocks.add_if_hole_opens except [session.record_tick, session.resume, replay.seek]

view Page() {
  <main
    class="dark"
    class.performing={session.is_under_way}
    class.moving={session.is_sounding}
    on.keydown={keys.press(event)}
  >
    <header>
      <h1>"The Unbroken Chord"</h1>
      <Controls/>
    </header>
    if speakers.is_unavailable {
      <p class="alert warning" role="alert">
        "This browser won't play the choir here, so watch the robes for a warning. "
        "Sound needs https."
      </p>
    }
    if session.is_over {
      <Review/>
    } else if session.phase == :choosing and editor.is_open {
      <Editor/>
    } else {
      if session.phase == :choosing {
        <Program/>
      } else {
        <Podium performance={session.performance}/>
      }
      <Concert/>
    }
    <dialog.ConfirmDialog/>
    <toasts.ToastList/>
  </main>
}

view Controls() {
  var shows_help = false

  fn open_help() {
    session.pause()
    @shows_help = true
  }

  <button class="ghost" aria-label="How to conduct" on.click={open_help()}>
    <Icon name={icons.circle_question_mark}/><span class="wide-only">"How to conduct"</span>
  </button>
  if @shows_help { <Help on.close={@shows_help = false}/> }
  if session.is_under_way {
    <button
      class="ghost"
      aria-label={if session.is_sounding { "Pause" } else { "Resume" }}
      on.click={session.toggle_pause()}
    >
      <Icon name={if session.is_sounding { icons.pause } else { icons.play }}/>
    </button>
    <button on.click={session.finish()}>"Finish"</button>
  }
}
