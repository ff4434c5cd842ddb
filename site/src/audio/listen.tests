// The chord of "Listen" is at its own loudness, whatever was heard before it.
import ../rules/notation { read_chord }
import ../rules/samples { Sample }
import ../rules/singer { Loudness, Mood }
import ./hearing { Hearing, at_loudness }
import ./measures { level, rate }
import ./scenes { Part, extremes, hear_scene, scene }
import ./synth { Synth, clear_echo, hear, sing_tick }

// Voices on one note beat against each other, so the level is taken over the whole two seconds.
test "Listen is more than a decibel louder at fff than at ff, and doesn't clip" {
  set_time_limit(120s)
  notes = (["G2 G3 D4 B4"] + extremes)[each(0..6)]
  hearings = ["ff", "fff"].map(loudness => Hearing.of_listen(read_chord("G: {notes} {loudness}")))
  levels = hearings.map(hearing => {
    var synth = Synth(rate)
    level(hear(edit synth, hearing, after: 0.0, length: 2.0))
  })

  expect levels[1] > 1.125 * levels[0]
  expect hear_scene(List.filled(40, hearings[1])).1 < 0.85
}

fn listen_at(loudness: Str) -> Hearing {
  Hearing.of_listen(read_chord("A: G2 G3 D4 B4 {loudness}"))
}

// Presses "Listen" on fff and then on another line, ten times, at moments that vary as a hand's do.
// Gives the mean level of the first second of each.
fn compare_with_fff(loudness: Str, gap: F64) -> (F64, F64) {
  var synth = Synth(rate), first = 0.0, second = 0.0
  for turn in 0..10 {
    _ = hear(edit synth, :silence, after: 3.0, length: 0.037 * F64(turn))
    first += level(hear(edit synth, listen_at("fff"), after: 0.0, length: 1.0)) / 10.0
    _ = hear(edit synth, listen_at("fff"), after: gap - 1.0, length: 0.003 * F64(turn))
    second += level(hear(edit synth, listen_at(loudness), after: 0.0, length: 1.0)) / 10.0
  }

  (first, second)
}

test "Listen at ff is softer than the fff just before it" {
  set_time_limit(120s)
  (fff, ff) = compare_with_fff("ff", each(1.5, 2.0))
  expect ff < fff
}

// The hall's echo of the fff is what the one decibel allows for.
test "Listen at p is as soft straight after fff as it is after a silence" {
  set_time_limit(120s)
  var synth = Synth(rate)
  alone = level(hear(edit synth, listen_at("p"), after: 0.0, length: 1.0))
  expect compare_with_fff("p", 1.5).1 < 1.12 * alone
}

// Listen's first half second, without the twentieth in which the last sound stops, or any echo.
fn start_without_echo(edit synth: Synth, hearing: Hearing) -> List<F64> {
  _ = sing_tick(edit synth, hearing)
  clear_echo(edit synth)
  hear(edit synth, hearing, after: 0.0)
}

type Earlier = silence | tried(Sample, Loudness) | performed(Mood, Loudness)

fn first_chord_at(sample: Sample, loudness: Loudness) -> Hearing {
  at_loudness(Hearing.of_listen(sample.piece().chords()[0]), loudness)
}

test "Listen sounds the same whatever was heard before, apart from the echo" (
  history: [Earlier; 2],
  sample: Sample,
  loudness: Loudness,
) {
  set_time_limit(120s)
  var used = Synth(rate), unused = Synth(rate)
  wanted = first_chord_at(sample, loudness)
  for earlier in history {
    hearing = match earlier {
      :silence => Hearing.silence
      :tried(other, its_loudness) => first_chord_at(other, its_loudness)
      :performed(mood, its_loudness) =>
        scene(:abe, List.filled(12, Part { mood, from: 0 }), its_loudness)[0]
    }

    // Pressing the chord that's already sounding only makes it last longer.
    if hearing != wanted { _ = hear(edit used, hearing, after: 0.0, length: 0.3) }
  }

  expect level(start_without_echo(edit used, wanted))
    == level(start_without_echo(edit unused, wanted))
}

// At any loudness, a voice's attack and the hall take a fifth of a second to fill the room.
test "Listen is at its own loudness from its start, and doesn't swell or shrink to it" {
  set_time_limit(120s)
  notes = (["G2 G3 D4 B4"] + extremes)[each(0..6)]
  var attacks = List<F64>()
  for loudness in ["p", "ff", "fff"] {
    var synth = Synth(rate)
    hearing = Hearing.of_listen(read_chord("G: {notes} {loudness}"))
    attacks.push(level(hear(edit synth, hearing, after: 0.0, length: 0.2)))
    start = level(hear(edit synth, hearing, after: 0.0, length: 0.3))
    expect 0.8 < start / level(hear(edit synth, hearing, after: 0.0, length: 1.5)) < 1.26
  }

  expect attacks[1] > 1.5 * attacks[0] and attacks[2] > 1.1 * attacks[1]
}

test "a Listen that takes over from another doesn't click" {
  var synth = Synth(rate)
  before = hear(edit synth, listen_at("fff"), after: 0.5 + 0.01 * F64(each(0..8)), length: 0.1)
  across = before[before.size - 1..] + hear(edit synth, listen_at("p"), after: 0.0, length: 0.1)
  expect steepest(across) <= 1.2 * steepest(before)
}

fn steepest(samples: [F64]) -> F64 {
  List.filled_by(samples.size - 1, at => (samples[at + 1] - samples[at]).abs()).max() else 0.0
}
