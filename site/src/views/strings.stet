// The chord's notes, drawn as strings across the stage. Each has its name on the left, and on the
// right, what's about to become of it.
import page
import ../rules/choir { Choir }
import ../rules/chord { Chord }
import ../rules/pieces { is_change_near }
import ../rules/pitch { Pitch }
import ./layout { depth, spread }

const middle_c = 60
const wave = "M0 5Q5 0 10 5T20 5T30 5T40 5T50 5T60 5T70 5T80 5T90 5T100 5T110 5T120 5"

// A part that's sounding now, or is about to. `pitch` is where its string is drawn.
data Line { key part: Int, pitch: Pitch, now: Pitch?, next: Pitch?, is_named: Bool }

fn lines_of(choir: Choir) -> List<Line> {
  var lines = List<Line>()
  for part, now in choir.chord().parts {
    next = if is_change_near(choir.tick) { choir.next_chord().part(part) } else { now }
    lines.push(Line { part, pitch: now else (next else continue), now, next, is_named: true })
  }

  lines
}

pub view Strings(choir: Choir) {
  var height = 0.0
  var label_gap = 0.0
  live lines = lines_of(choir)
  live label_depths = spread(@lines.map(line => depth(line.pitch)), @label_gap)
  live unclaimed = if is_change_near(choir.tick) { choir.unclaimed_notes() } else { [] }

  // The ruler is as tall as the risers, and as wide as a label is tall.
  task measure {
    await page.watch_rect("#ruler", found => {
      if found is some(ruler) and ruler.height > 0.0 {
        (@height, @label_gap) = (ruler.height, ruler.width * 100.0 / ruler.height)
      }
    })
  }

  <div id="ruler"></div>
  for index, line in @lines {
    (pitch, now, next) = (line.pitch, line.now, line.next)
    nudge = ((@label_depths[index] - depth(pitch)) * @height / 100.0).round_to(1)
    is_sung = choir.voices_on(pitch) > 0
    <div
      class="string"
      class.low={pitch < middle_c}
      class.sung={is_sung}
      class.entering={now is none}
      class.broken={now is not none and not is_sung}
      style.top="{depth(pitch)}%"
    >
      <span class="note" style.top="{nudge}px">
        if now is none { {choir.next_chord().spell(pitch)} } else { {choir.spell(pitch)} }
      </span>
      <svg
        viewBox="0 0 120 10"
        preserveAspectRatio="none"
        aria-hidden="true"
        style.animation-duration="{1400 - 14 * pitch}ms"
      >
        <path d={wave}/>
      </svg>
      if next is some(coming) and @unclaimed.has(coming) and choir.needs_voice(coming) {
        <span class="coming unclaimed" style.top="{nudge}px">
          {choir.next_chord().spell(coming)}<small>" needs a voice"</small>
        </span>
      } else if next != now {
        <span class="coming" style.top="{nudge}px">
          {describe_change(now, next, choir.next_chord())}
        </span>
      }
    </div>
  }
}

fn describe_change(now: Pitch?, next: Pitch?, next_chord: Chord) -> Text {
  to = next else return "ends"
  from = now else return "+ {next_chord.spell(to)}"
  "{if to > from { "↑" } else { "↓" }} {next_chord.spell(to)}"
}
