// The chord's notes, drawn as strings across the stage. Each has its name on the left, and on the
// right, what's about to become of it.
import ../rules/choir { Choir }
import ../rules/chord { Chord }
import ../rules/pieces { is_change_near }
import ../rules/pitch { Pitch }
import ./layout { depth }

const middle_c = 60
const wave = "M0 5Q5 0 10 5T20 5T30 5T40 5T50 5T60 5T70 5T80 5T90 5T100 5T110 5T120 5"

pub view Strings(choir: Choir) {
  live is_near = is_change_near(choir.tick)
  live unclaimed = if @is_near { choir.unclaimed_notes() } else { [] }

  for part, now in choir.chord().parts key part {
    next = if @is_near { choir.next_chord().part(part) } else { now }
    pitch = now else (next else continue)
    is_sung = choir.voices_on(pitch) > 0
    <div
      class="string"
      class.low={pitch < middle_c}
      class.sung={is_sung}
      class.entering={now is none}
      class.broken={now is not none and not is_sung}
      style.top="{depth(pitch)}%"
    >
      <span class="note">{choir.spell(pitch)}</span>
      <svg
        viewBox="0 0 120 10"
        preserveAspectRatio="none"
        aria-hidden="true"
        style.animation-duration="{1400 - 14 * pitch}ms"
      >
        <path d={wave}/>
      </svg>
      if next is some(coming) and @unclaimed.has(coming) {
        <span class="coming unclaimed">
          {choir.next_chord().spell(coming)}<small>" needs a voice"</small>
        </span>
      } else if next != now {
        <span class="coming">{describe_change(now, next, choir.next_chord())}</span>
      }
    </div>
  }
}

fn describe_change(now: Pitch?, next: Pitch?, next_chord: Chord) -> Text {
  to = next else return "ends"
  from = now else return "+ {next_chord.spell(to)}"
  "{if to > from { "↑" } else { "↓" }} {next_chord.spell(to)}"
}
