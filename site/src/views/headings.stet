// Chooses the timeline's headings, so that each has room to be read in full.
import ../rules/pieces { Piece, chord_ticks }
import ../rules/ticks { clock_text }

pub data Heading { text: Text, ticks: Int }

// Names each chord, or in a long performance, each round. If there's no room for that, a heading
// spans several. The last may be too short for its text, and is then left out. `width` is in ems.
pub fn choose_headings(piece: Piece, length: Int, width: F64) -> List<Heading> {
  round_ticks = piece.round_ticks()
  unit = if length > 2 * round_ticks { round_ticks } else { chord_ticks }
  ems_per_tick = width / F64(length)
  for units in 1..=length.ceil_div(unit) {
    span = units * unit
    headings = List.filled_by(length.ceil_div(span), index => Heading {
      text: title(piece, index * span, span),
      ticks: min(span, length - index * span),
    })

    if headings[..headings.size - 1].all(heading => heading.fits(ems_per_tick)) {
      return headings.filter(heading => heading.fits(ems_per_tick))
    }
  }

  []
}

// One chord's name would be wrong over several, so they get the time at which they begin.
fn title(piece: Piece, from: Size, span: Int) -> Text {
  if span == chord_ticks { return piece.chord_at(from).name }
  round_ticks = piece.round_ticks()
  if span % round_ticks == 0 { "Round {from / round_ticks + 1}" } else { clock_text(from) }
}

// This allows for the indent, and is generous, since the font depends on the device.
fn Heading.fits(self, ems_per_tick: F64) -> Bool {
  var ems = 1.4 + 0.5 * F64(@text.char_count())

  // That covers two capitals, as in "Gm7/F". A name of someone's own may have more, or emoji.
  var broad = 0
  for char in @text.chars {
    if char is not (' '..='$' | '\''..='?' | 'a'..='v' | 'x'..='z' | '♭' | '♯') { broad += 1 }
  }

  ems += 0.9 * F64(max(0, broad - 2))
  ems <= F64(@ticks) * ems_per_tick
}
