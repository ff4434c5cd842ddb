// The whole performance at a glance. Each note is a band as thick as its voices, with its holes in
// red.
import page
import ../rules/pitch { note }
import ../rules/recording { Recording }
import ../rules/ticks { clock_text }
import ./headings { choose_headings }
import ./layout { depth }

pub view Timeline(performance: Recording, playhead: Int, on.seek: Int) {
  <div class="timeline">
    <Headings performance={performance}/>
    <div class="roll">
      for name in ["C3", "C4", "C5"] {
        <span class="guide" style.top="{depth(note(name))}%">{name}</span>
      }
      <Bands performance={performance}/>
    </div>
    <div class="playhead" style.left="{F64(playhead) * 100.0 / F64(performance.length())}%"></div>
    <input
      type="range"
      aria-label="Place in the performance"
      aria-valuetext={clock_text(playhead)}
      min="0"
      max={performance.length()}
      value={playhead}
      on.input={on.seek(value)}
    />
  </div>
}

view Headings(performance: Recording) {
  var width = 0.0
  live headings = choose_headings(performance.choir.piece, performance.length(), @width)

  // The row is 1.7 ems high, which tells how large its text is.
  task measure {
    await page.watch_rect("#headings", found => {
      if found is some(row) and row.height > 0.0 { @width = row.width / row.height * 1.7 }
    })
  }

  <div id="headings" class="headings">
    for index, heading in @headings key index {
      <span style.width="{F64(heading.ticks) * 100.0 / F64(performance.length())}%">
        {heading.text}
      </span>
    }
  </div>
}

view Bands(performance: Recording) {
  <svg viewBox="0 0 {performance.length()} 100" preserveAspectRatio="none" aria-hidden="true">
    for index, stretch in performance.stretches key index {
      thickness = min(stretch.voices, 4)
      <rect
        class="held"
        class.strained={stretch.is_strained}
        x={stretch.from}
        width={stretch.to - stretch.from}
        y={(depth(stretch.pitch) - F64(thickness) / 2.0).round_to(2)}
        height={thickness}
      />
    }
    for index, hole in performance.holes key index {
      <rect class="shadow" x={hole.from} width={hole.to - hole.from} height="104"/>
      <rect
        class="hole"
        x={hole.from}
        width={hole.to - hole.from}
        y={(depth(hole.pitch) - 2.0).round_to(2)}
        height="4"
      />
    }
  </svg>
}
