// The chord's notes, drawn as strings across the stage. Each has its name on the left, and on the
// right, what's about to become of it.
import page
import ../rules/choir { Choir }
import ../rules/chord { Chord }
import ../rules/pieces { is_change_near }
import ../rules/pitch { Pitch }
import ./layout { depth, spread }

const middle_c = 60
const wave = "M0 5Q5 0 10 5T20 5T30 5T40 5T50 5T60 5T70 5T80 5T90 5T100 5T110 5T120 5"

// A part that's sounding now, or is about to. `pitch` is where its string is drawn.
data Line { key part: Int, pitch: Pitch, now: Pitch?, next: Pitch?, is_named: Bool }

fn lines_of(choir: Choir) -> List<Line> {
  var lines = List<Line>()
  for part, now in choir.chord().parts {
    next = if is_change_near(choir.tick) { choir.next_chord().part(part) } else { now }
    pitch = now else (next else continue)

    // A part may enter on a note that another has now, whose name is there already.
    is_named = now is not none or not choir.chord().notes().has(pitch)
    lines.push(Line { part, pitch, now, next, is_named })
  }

  lines
}

// How many pixels to move each part's label down, so that none covers another. Of two parts on one
// note, the upper has the upper label.
fn nudges(lines: [Line], gap: F64, height: F64) -> Map<Int, F64> {
  downward = lines.reversed()
  places = spread(downward.map(line => depth(line.pitch)), gap)
  var pixels = Map<Int, F64>()
  for index, line in downward {
    pixels[line.part] = ((places[index] - depth(line.pitch)) * height / 100.0).round_to(1)
  }

  pixels
}

pub view Strings(choir: Choir) {
  var height = 0.0
  var label_gap = 0.0
  live lines = lines_of(choir)
  live name_nudges = nudges(@lines.filter(line => line.is_named), @label_gap, @height)
  live change_nudges = nudges(@lines, @label_gap, @height)
  live unclaimed = if is_change_near(choir.tick) { choir.unclaimed_notes() } else { [] }

  // The ruler is as tall as the risers, and as wide as a label is tall.
  task measure {
    await page.watch_rect("#ruler", found => {
      if found is some(ruler) and ruler.height > 0.0 {
        (@height, @label_gap) = (ruler.height, ruler.width * 100.0 / ruler.height)
      }
    })
  }

  <div id="ruler"></div>
  for line in @lines {
    (pitch, now, next) = (line.pitch, line.now, line.next)
    nudge = @change_nudges[line.part]
    is_sung = choir.voices_on(pitch) > 0
    <div
      class="string"
      class.low={pitch < middle_c}
      class.sung={is_sung}
      class.entering={now is none}
      class.broken={now is not none and not is_sung}
      style.top="{depth(pitch)}%"
    >
      if line.is_named {
        <span class="note" style.top="{@name_nudges[line.part]}px">{choir.spell(pitch)}</span>
      }
      <svg
        viewBox="0 0 120 10"
        preserveAspectRatio="none"
        aria-hidden="true"
        style.animation-duration="{1400 - 14 * pitch}ms"
      >
        <path d={wave}/>
      </svg>
      if next is some(coming) and @unclaimed.has(coming) {
        needs_voice = choir.needs_voice(coming)
        <span class="coming unclaimed" class.later={not needs_voice} style.top="{nudge}px">
          {choir.next_chord().spell(coming)}
          <small>
            if needs_voice { " needs a voice" } else { " after the change" }
          </small>
        </span>
      } else if next != now {
        <span class="coming" style.top="{nudge}px">
          {describe_change(now, next, choir.next_chord())}
        </span>
      }
    </div>
  }
}

fn describe_change(now: Pitch?, next: Pitch?, next_chord: Chord) -> Text {
  to = next else return "ends"
  from = now else return "+ {next_chord.spell(to)}"
  "{if to > from { "↑" } else { "↓" }} {next_chord.spell(to)}"
}
