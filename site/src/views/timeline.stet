// The whole performance at a glance. Each note is a band as thick as its voices, with its holes in
// red.
import ../rules/pieces { chord_ticks, round_ticks }
import ../rules/pitch { note_name }
import ../rules/recording { Recording }
import ../rules/ticks { clock_text }
import ./layout { depth }

pub view Timeline(performance: Recording, playhead: Int, on.seek: Int) {
  <div class="timeline">
    <Headings performance={performance}/>
    <div class="roll">
      for pitch in [48, 60, 72] {
        <span class="guide" style.top="{depth(pitch)}%">{note_name(pitch)}</span>
      }
      <Bands performance={performance}/>
    </div>
    <div class="playhead" style.left="{F64(playhead) * 100.0 / F64(performance.length())}%"></div>
    <input
      type="range"
      aria-label="Place in the performance"
      aria-valuetext={clock_text(playhead)}
      min="0"
      max={performance.length()}
      value={playhead}
      on.input={on.seek(value)}
    />
  </div>
}

// Names each chord, or in a long performance, each round.
view Headings(performance: Recording) {
  length = performance.length()
  span = if length > 2 * round_ticks { round_ticks } else { chord_ticks }

  <div class="headings">
    for index in 0..length.ceil_div(span) {
      from = index * span
      <span style.width="{F64(min(span, length - from)) * 100.0 / F64(length)}%">
        if span == round_ticks {
          "Round {index + 1}"
        } else {
          {performance.choir.piece.chord_at(from).name}
        }
      </span>
    }
  </div>
}

view Bands(performance: Recording) {
  <svg viewBox="0 0 {performance.length()} 100" preserveAspectRatio="none" aria-hidden="true">
    for index, stretch in performance.stretches key index {
      thickness = min(stretch.voices, 4)
      <rect
        class="held"
        class.strained={stretch.is_strained}
        x={stretch.from}
        width={stretch.to - stretch.from}
        y={(depth(stretch.pitch) - F64(thickness) / 2.0).round_to(2)}
        height={thickness}
      />
    }
    for index, hole in performance.holes key index {
      <rect class="shadow" x={hole.from} width={hole.to - hole.from} height="104"/>
      <rect
        class="hole"
        x={hole.from}
        width={hole.to - hole.from}
        y={(depth(hole.pitch) - 2.0).round_to(2)}
        height="4"
      />
    }
  </svg>
}
