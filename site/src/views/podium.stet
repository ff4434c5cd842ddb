// What the conductor has in view above the stage: the chords to come, and how the performance is
// going.
import ../rules/choir { Choir }
import ../rules/pieces { chord_ticks }
import ../rules/recording { Recording, grace_ticks }
import ../rules/ticks { clock_text, seconds_text }

// A longer ring shows the present chord, and those that follow it.
const chords_shown = 8

pub view Podium(performance: Recording) {
  grace_left = grace_ticks - performance.broken_ticks

  <div class="podium">
    <Progression choir={performance.choir}/>
    <dl class="figures">
      <div>
        <dt>"Round {performance.length() / performance.choir.piece.round_ticks() + 1}"</dt>
        <dd id="loudness"><i>{performance.choir.loudness().word}</i></dd>
      </div>
      <div>
        <dt>"Unbroken for"</dt><dd id="unbroken">{clock_text(performance.unbroken_ticks)}</dd>
      </div>
      <div class.spending={not performance.choir.is_whole()}>
        <dt>"Grace left"</dt><dd id="grace">{seconds_text(grace_left)}</dd>
      </div>
    </dl>
  </div>
}

view Progression(choir: Choir) {
  chords = choir.piece.chords()
  now = choir.tick / chord_ticks % chords.size
  first = if chords.size > chords_shown { now } else { 0 }

  <ol aria-label="Chords" class.own={choir.piece is :own(_)}>
    for place in first..first + min(chords.size, chords_shown) {
      index = place % chords.size
      <li aria-current={if index == now { some("step") } else { none }}>
        {chords[index].name}
        if index == now {
          <span
            class="elapsed"
            style.width="{F64(choir.tick % chord_ticks * 100) / F64(chord_ticks)}%"
          ></span>
        }
      </li>
    }
  </ol>
}
