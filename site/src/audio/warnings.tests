// A singer's warning can be heard over the rest of the choir, and doesn't drown the chord.
import ../rules/choir { Choir }
import ../rules/members { Member }
import ../rules/pieces { Piece }
import ../rules/pitch { Pitch, hertz }
import ../rules/samples { own }
import ../rules/singer { Loudness, Mood, first_strain }
import ./hearing { Hearing, at_loudness, set_sound }
import ./measures { hiss, level, power_at, rate }
import ./scenes { Part, extremes, hear_scene, p_ff_and_fff, scene, tiring_tick }
import ./synth { Synth, hear, sing_tick }

test "one voice that has just tired stands out from the other eleven" {
  (seat, choir) = (each(0..12), Choir(:vault))
  var synth = Synth(rate)
  var hearing = at_loudness(Hearing.of_choir(choir), p_ff_and_fff[each(0..3)])
  fresh = hear(edit synth, hearing, after: 2.0)
  set_sound(edit hearing, seat, :tone(choir.singers[seat].pitch, first_strain))
  expect hiss(hear(edit synth, hearing, after: 0.0)) > 3.0 * hiss(fresh)
}

// README.md's measure of a warning: the hiss of the next half second, over what it would have been
// had these singers stayed fresh. `coming` has a Hearing for each tick.
fn hiss_gain(synth: Synth, coming: [Hearing], seats: [Int], at: F64 = rate) -> F64 {
  var real = copy synth, imagined = copy synth, tired = List<F64>(), fresh = List<F64>()
  for hearing in coming[..10] {
    tired.append(sing_tick(edit real, hearing))
    var spared = copy hearing
    for seat in seats {
      if hearing.sounds()[seat] is :tone(pitch, _) { set_sound(edit spared, seat, :tone(pitch, 0)) }
    }

    fresh.append(sing_tick(edit imagined, spared))
  }

  hiss(tired, at: at) / hiss(fresh, at: at)
}

data Warning { member: Member, tick: Int, gain: F64 }

fn tiring_at(hearings: [Hearing], tick: Int) -> List<Int> {
  (before, now) = (hearings[tick - 1].sounds(), hearings[tick].sounds())
  List
    .filled_by(12, seat => seat)
    .filter(seat => before[seat].mood() == :easy and now[seat].mood() == :tired)
}

// Each singer is measured along with any who tire within half a second of them.
fn measure_warnings(hearings: [Hearing]) -> List<Warning> {
  var synth = Synth(rate), warnings = List<Warning>()
  for tick in 1..hearings.size - 9 {
    _ = sing_tick(edit synth, hearings[tick - 1])
    for seat in tiring_at(hearings, tick) {
      company =
        List.filled_by(19, step => tick - 9 + step).flat_map(near => tiring_at(hearings, near))
      gain = hiss_gain(synth, hearings[tick..], company)
      warnings.push(Warning { member: Member.all[seat], tick, gain })
    }
  }

  warnings
}

fn untouched_evensong() -> List<Hearing> {
  var choir = Choir(:evensong), hearings = List<Hearing>()
  for _ in 0..810 {
    hearings.push(Hearing.of_choir(choir))
    choir.advance()
  }

  hearings
}

test "every warning stands out in an Evensong that nobody conducts" {
  set_time_limit(120s)
  warnings = measure_warnings(untouched_evensong())
  moments = warnings.map(warning => (warning.member, warning.tick))
  expect warnings.size == 15 and moments.has((:abe, 452)) and moments.has((:dev, 642))
  expect warnings.filter(warning => warning.gain <= 3.0) == []
}

// Dev tires at tick 642. Nine others have been tired for longer.
test "a pause just before or after a singer tires doesn't cost them their warning" {
  (hearings, pause) = (untouched_evensong(), each(640, 642, 643))
  var synth = Synth(rate)
  for hearing in hearings[620..pause] { _ = sing_tick(edit synth, hearing) }
  _ = hear(edit synth, :silence)
  for tick in pause..642 { _ = sing_tick(edit synth, hearings[tick]) }
  expect hiss_gain(synth, hearings[max(pause, 642)..], [Int(Member.dev)]) > 3.0
}

test "resuming doesn't repeat the warnings of singers who tired earlier" {
  var synth = Synth(rate)
  hearing = untouched_evensong()[630]
  resumed = hear(edit synth, hearing, after: 0.0)
  expect hiss(resumed) < hiss(hear(edit synth, hearing))
}

fn gain_among(
  member: Member,
  parts: [Part],
  loudness: Loudness,
  at: F64 = rate,
  piece: Piece = :vault,
) -> F64 {
  hearings = scene(member, parts, loudness, piece: piece)
  var synth = Synth(at)
  for hearing in hearings[..tiring_tick] { _ = sing_tick(edit synth, hearing) }
  hiss_gain(synth, hearings[tiring_tick..], [Int(member)], at: at)
}

test "a warning stands out, whatever each of the others is doing" (
  member: Member,
  parts: [Part; 12],
  loudness: Loudness,
) {
  set_time_limit(120s)

  // Singers who tire within half a second of each other may be heard as one warning.
  apart =
    parts.map(part => if part.mood == :tired { Part { ..part, from: part.from / 2 } } else { part })
  expect gain_among(member, apart, loudness) > 3.0
}

test "a warning stands out when the other eleven are all spent, all breathing or all gasping" {
  set_time_limit(120s)
  (mood, from) = each(
    (Mood.tired, 10),
    (Mood.tired, 19),
    (Mood.breathing, 15),
    (Mood.gasping, 14),
    (Mood.gasping, 28),
    (Mood.gasping, 31),
    (Mood.gasping, 34),
  )
  parts = List.filled(12, Part { mood, from })
  expect gain_among(Member.all[each(0..12)], parts, p_ff_and_fff[each(0..3)]) > 3.0
}

// This is the hardest crowd that has been found.
fn hardest_crowd() -> List<Part> {
  List.filled_by(12, seat => {
    if seat % 3 == 0 { Part { mood: :tired, from: 19 } } else { Part { mood: :gasping, from: 22 } }
  })
}

test "a warning stands out when some are spent, and the rest have only just gasped" {
  set_time_limit(120s)
  (parts, at) = (hardest_crowd(), each(rate, 96_000.0, 192_000.0))
  expect gain_among(Member.all[each(0..12)], parts, p_ff_and_fff[each(0..3)], at: at) > 3.0
}

fn held(notes: Str) -> Piece { own("One chord", "X: {notes} p\n".repeat(2)) }

test "in the most extreme chords, a warning still stands out, and nothing clips" {
  set_time_limit(120s)
  (piece, member) = (held(extremes[each(0..5)]), each(Member.abe, Member.lucia))
  for loudness in p_ff_and_fff {
    expect gain_among(member, hardest_crowd(), loudness, piece: piece) > 3.0
  }

  all_tiring = List.filled(12, Part { mood: :tired, from: tiring_tick })
  for loudness in [Loudness.ff, Loudness.fff] {
    expect hear_scene(scene(member, all_tiring, loudness, piece: piece)).1 < 0.85
  }
}

// The power from a little above a note down to where a failing voice sags.
fn power_near(samples: [F64], pitch: Pitch) -> F64 {
  List.filled_by(16, step => power_at(samples, hertz(F64(pitch) + 0.2 - 0.1 * F64(step)))).sum()
}

test "the chord is heard through a warning, or through twelve at once, and nothing clips" {
  set_time_limit(120s)
  parts = List.filled(12, Part { mood: :tired, from: each(10, tiring_tick) })
  hearings = scene(each(Member.abe, Member.felix, Member.lucia), parts, p_ff_and_fff[each(0..3)])
  (warning, peak) = hear_scene(hearings)
  (fresh, _) = hear_scene(List.filled(hearings.size, hearings[0]))
  expect peak < 0.85 and level(warning) < 1.5 * level(fresh)
  for pitch in Choir(:vault).chord().notes() {
    expect power_near(warning, pitch) > power_near(fresh, pitch) / 4.0
  }
}
