// The chord's notes, drawn as strings across the stage. Each has its name on the left, and on the
// right, a notice of what's about to become of it. On an upright phone both go at whichever end its
// singers can't reach, which is the right for a note below middle C, and the left for the rest.
import page
import ../rules/choir { Choir }
import ../rules/pieces { is_change_near }
import ../rules/pitch { Pitch }
import ./layout { depth, spread }

const middle_c = 60
const wave = "M0 5Q5 0 10 5T20 5T30 5T40 5T50 5T60 5T70 5T80 5T90 5T100 5T110 5T120 5"

// What the next change will do to a part. Nobody will have the note of the last two cases, and they
// differ in whether anyone could be sent to meet it.
type Notice =
  | ends
  | enters(Text)
  | rises(Text)
  | falls(Text)
  | needs_voice(Text)
  | cannot_be_met(Text)

// The string of a part that's sounding now, or is about to enter.
data PartString { key part: Int, pitch: Pitch, is_entering: Bool, is_named: Bool, notice: Notice? }

fn strings_of(choir: Choir) -> List<PartString> {
  is_near = is_change_near(choir.tick)
  unclaimed = if is_near { choir.unclaimed_notes() } else { [] }
  var strings = List<PartString>()
  for part, now in choir.chord().parts {
    next = if is_near { choir.next_chord().part(part) } else { now }
    pitch = now else (next else continue)

    // A part may enter on a note that another has now, whose name is there already.
    is_named = now is not none or not choir.chord().notes().has(pitch)
    notice = if is_near { notice_for(choir, now, next, unclaimed) } else { none }
    strings.push(PartString { part, pitch, is_entering: now is none, is_named, notice })
  }

  strings
}

// Gives none for a part that stays as it is, and will still be sung.
fn notice_for(choir: Choir, now: Pitch?, next: Pitch?, unclaimed: [Pitch]) -> Notice? {
  to = next else return Notice.ends
  name = choir.next_chord().spell(to)
  if unclaimed.has(to) {
    return if choir.needs_voice(to) { Notice.needs_voice(name) } else { Notice.cannot_be_met(name) }
  }

  from = now else return Notice.enters(name)
  if to == from { return none }
  if to > from { Notice.rises(name) } else { Notice.falls(name) }
}

// How many pixels to move each part's label down, so that none covers another. Of two parts on one
// note, the upper has the upper label.
fn nudges(strings: [PartString], gap: F64, height: F64) -> Map<Int, F64> {
  downward = strings.reversed()
  places = spread(downward.map(string => depth(string.pitch)), gap)
  var pixels = Map<Int, F64>()
  for index, string in downward {
    pixels[string.part] = ((places[index] - depth(string.pitch)) * height / 100.0).round_to(1)
  }

  pixels
}

pub view Strings(choir: Choir) {
  var height = 0.0
  var label_gap = 0.0
  live strings = strings_of(choir)
  live name_nudges = nudges(@strings.filter(string => string.is_named), @label_gap, @height)
  live notice_nudges = nudges(@strings, @label_gap, @height)

  // The ruler is as tall as the risers, and as wide as a label is tall.
  task measure {
    await page.watch_rect("#ruler", found => {
      if found is some(ruler) and ruler.height > 0.0 {
        (@height, @label_gap) = (ruler.height, ruler.width * 100.0 / ruler.height)
      }
    })
  }

  <div id="ruler"></div>
  for string in @strings {
    pitch = string.pitch
    is_sung = choir.voices_on(pitch) > 0
    <div
      class="string"
      class.low={pitch < middle_c}
      class.sung={is_sung}
      class.entering={string.is_entering}
      class.broken={not string.is_entering and not is_sung}
      style.top="{depth(pitch)}%"
    >
      if string.is_named {
        <span class="note" style.top="{@name_nudges[string.part]}px">{choir.spell(pitch)}</span>
      }
      <svg
        viewBox="0 0 120 10"
        preserveAspectRatio="none"
        aria-hidden="true"
        style.animation-duration="{1400 - 14 * pitch}ms"
      >
        <path d={wave}/>
      </svg>
      if string.notice is some(notice) {
        <NoticeLabel notice={notice} nudge={@notice_nudges[string.part]}/>
      }
    </div>
  }
}

view NoticeLabel(notice: Notice, nudge: F64) {
  <span
    class="coming"
    class.unclaimed={notice is :needs_voice(_) | :cannot_be_met(_)}
    class.cannot-be-met={notice is :cannot_be_met(_)}
    style.top="{nudge}px"
  >
    match notice {
      :ends => "ends"
      :enters(name) => "+ {name}"
      :rises(name) => "↑ {name}"
      :falls(name) => "↓ {name}"
      :needs_voice(name) => {
        {name} <small>" needs a voice"</small>
      }
      :cannot_be_met(name) => {
        {name} <small>" after the change"</small>
      }
    }
  </span>
}
