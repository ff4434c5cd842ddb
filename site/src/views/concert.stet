// The stage while it's being conducted, with a line of advice below it.
import storage
import ../rules/coach { advise }
import ../session
import ./stage { Stage }

live wants_hints = storage.slot("hints", true)

live advice = if @wants_hints.value and session.phase == :conducting {
  advise(session.on_stage)
} else {
  none
}

fn caption() -> Text {
  if session.phase == :choosing {
    return "Once you begin, click a singer to grant a breath, or drag one to another note."
  }

  if session.conductor == :coach {
    return "The choirmaster is conducting. Press Finish when you'd like a turn."
  }

  @advice?.describe(session.on_stage)
    else "Click a singer to grant a breath. Drag one up or down to another note."
}

pub view Concert() {
  <div class="concert">
    <Stage
      choir={session.on_stage}
      takes_cues={session.takes_cues}
      suggested={@advice?.cue()}
      on.cue={session.give(value)}
    />
    if session.phase == :paused {
      <div class="veil">
        <h2>"The choir is waiting"</h2>
        <button class="primary" on.click={session.play()}>"Carry on"</button>
      </div>
    }
  </div>
  <footer>
    <p id="hint" class.advising={@advice is not none}>{caption()}</p>
    <label>
      <input
        type="checkbox"
        role="switch"
        checked={@wants_hints.value}
        on.change={@wants_hints.set(checked)}
      />
      "Hints"
    </label>
  </footer>
}
