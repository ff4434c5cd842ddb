import ../rules/notation { read_chord }
import ../rules/pieces { Piece }
import ../rules/pitch { Pitch, hertz }
import ../rules/samples { Sample, own }
import ../rules/singer { Loudness, Mood, Sound, first_strain }
import ./hearing { at_loudness, set_sound }
import ./listening { hiss, level, power_at, rate, record }

const soft_or_loud: List<Loudness> = [:p, :ff, :fff]

fn listen(edit synth: Synth, hearing: Hearing, after: F64 = 1.0, length: F64 = 0.5) -> List<F64> {
  synth.play(hearing)
  _ = record(after, (edit block) => synth.fill(edit block), at: synth.rate)
  record(length, (edit block) => synth.fill(edit block), at: synth.rate)
}

test "one voice that has just tired stands out from the other eleven" {
  (seat, choir) = (each(0..12), Choir(:vault))
  var synth = Synth(rate)
  var hearing = at_loudness(Hearing.of_choir(choir), soft_or_loud[each(0..3)])
  fresh = listen(edit synth, hearing, after: 2.0)
  set_sound(edit hearing, seat, :tone(choir.singers[seat].pitch, first_strain))
  expect hiss(listen(edit synth, hearing, after: 0.0)) > 3.0 * hiss(fresh)
}

// A tick is a twentieth of a second.
fn sing_tick(edit synth: Synth, hearing: Hearing) -> List<F64> {
  listen(edit synth, hearing, after: 0.0, length: 0.05)
}

// README.md's measure of a warning: the hiss of the next half second, over what it would have been
// had these singers stayed fresh. `coming` has a Hearing for each tick.
fn hiss_gain(synth: Synth, coming: [Hearing], seats: [Int]) -> F64 {
  var real = copy synth, imagined = copy synth, tired = List<F64>(), fresh = List<F64>()
  for hearing in coming[..10] {
    tired.append(sing_tick(edit real, hearing))
    var spared = copy hearing
    for seat in seats {
      if hearing.sounds()[seat] is :tone(pitch, _) { set_sound(edit spared, seat, :tone(pitch, 0)) }
    }

    fresh.append(sing_tick(edit imagined, spared))
  }

  hiss(tired, at: synth.rate) / hiss(fresh, at: synth.rate)
}

data Warning { member: Member, tick: Int, gain: F64 }

fn tiring_at(hearings: [Hearing], tick: Int) -> List<Int> {
  (before, now) = (hearings[tick - 1].sounds(), hearings[tick].sounds())
  List
    .filled_by(12, seat => seat)
    .filter(seat => before[seat].mood() == :easy and now[seat].mood() == :tired)
}

// Each singer is measured along with any who tire within half a second of them.
fn measure_warnings(hearings: [Hearing]) -> List<Warning> {
  var synth = Synth(rate), warnings = List<Warning>()
  for tick in 1..hearings.size - 9 {
    _ = sing_tick(edit synth, hearings[tick - 1])
    for seat in tiring_at(hearings, tick) {
      company =
        List.filled_by(19, step => tick - 9 + step).flat_map(near => tiring_at(hearings, near))
      gain = hiss_gain(synth, hearings[tick..], company)
      warnings.push(Warning { member: Member.all[seat], tick, gain })
    }
  }

  warnings
}

fn untouched_evensong() -> List<Hearing> {
  var choir = Choir(:evensong), hearings = List<Hearing>()
  for _ in 0..810 {
    hearings.push(Hearing.of_choir(choir))
    choir.advance()
  }

  hearings
}

test "every warning stands out in an Evensong that nobody conducts" {
  set_time_limit(120s)
  warnings = measure_warnings(untouched_evensong())
  moments = warnings.map(warning => (warning.member, warning.tick))
  expect warnings.size == 15 and moments.has((:abe, 452)) and moments.has((:dev, 642))
  expect warnings.filter(warning => warning.gain <= 3.0) == []
}

// Dev tires at tick 642. Nine others have been tired for longer.
test "a pause just before or after a singer tires doesn't cost them their warning" {
  (hearings, pause) = (untouched_evensong(), each(640, 642, 643))
  var synth = Synth(rate)
  for hearing in hearings[620..pause] { _ = sing_tick(edit synth, hearing) }
  _ = listen(edit synth, :silence)
  for tick in pause..642 { _ = sing_tick(edit synth, hearings[tick]) }
  expect hiss_gain(synth, hearings[max(pause, 642)..], [Int(Member.dev)]) > 3.0
}

test "resuming doesn't repeat the warnings of singers who tired earlier" {
  var synth = Synth(rate)
  hearing = untouched_evensong()[630]
  resumed = listen(edit synth, hearing, after: 0.0)
  expect hiss(resumed) < hiss(listen(edit synth, hearing))
}

const tiring_tick = 30
type SceneTick = Int where 0 <= it < tiring_tick + 10

// A singer takes up this mood at the tick `from`. They're at ease until then, unless they'll gasp.
data Part { mood: Mood, from: SceneTick }

fn Part.sound(self, pitch: Pitch, tick: Int) -> Sound {
  match (@mood, tick >= @from) {
    (:gasping, true) => :gasp
    (:breathing, true) => :breath
    (:tired, true) | (:gasping, false) => :tone(pitch, 100)
    else => :tone(pitch, 0)
  }
}

// Two seconds in which `member` tires at `tiring_tick`, while the others play their parts.
fn scene(
  member: Member,
  parts: [Part],
  loudness: Loudness,
  piece: Piece = :vault,
) -> List<Hearing> {
  singers = Choir(piece).singers
  List.filled_by(tiring_tick + 10, tick => {
    var sounds = singers.map(singer => parts[Int(singer.member)].sound(singer.pitch, tick))
    sounds[Int(member)] =
      :tone(singers[Int(member)].pitch, if tick < tiring_tick { 0 } else { first_strain })
    Hearing.choir(sounds, loudness, [])
  })
}

fn gain_among(
  member: Member,
  parts: [Part],
  loudness: Loudness,
  at: F64 = rate,
  piece: Piece = :vault,
) -> F64 {
  hearings = scene(member, parts, loudness, piece: piece)
  var synth = Synth(at)
  for hearing in hearings[..tiring_tick] { _ = sing_tick(edit synth, hearing) }
  hiss_gain(synth, hearings[tiring_tick..], [Int(member)])
}

test "a warning stands out, whatever each of the others is doing" (
  member: Member,
  parts: [Part; 12],
  loudness: Loudness,
) {
  set_time_limit(120s)

  // Singers who tire within half a second of each other may be heard as one warning.
  apart =
    parts.map(part => if part.mood == :tired { Part { ..part, from: part.from / 2 } } else { part })
  expect gain_among(member, apart, loudness) > 3.0
}

test "a warning stands out when the other eleven are all spent, all breathing or all gasping" {
  set_time_limit(120s)
  (mood, from) = each(
    (Mood.tired, 10),
    (Mood.tired, 19),
    (Mood.breathing, 15),
    (Mood.gasping, 14),
    (Mood.gasping, 28),
    (Mood.gasping, 31),
    (Mood.gasping, 34),
  )
  parts = List.filled(12, Part { mood, from })
  expect gain_among(Member.all[each(0..12)], parts, soft_or_loud[each(0..3)]) > 3.0
}

// This is the hardest crowd that has been found.
fn hardest_crowd() -> List<Part> {
  List.filled_by(12, seat => {
    if seat % 3 == 0 { Part { mood: :tired, from: 19 } } else { Part { mood: :gasping, from: 22 } }
  })
}

test "a warning stands out when some are spent, and the rest have only just gasped" {
  set_time_limit(120s)
  (parts, at) = (hardest_crowd(), each(rate, 96_000.0, 192_000.0))
  expect gain_among(Member.all[each(0..12)], parts, soft_or_loud[each(0..3)], at: at) > 3.0
}

// Chords that someone might write: as high and as low as the choir goes, in unison, and in a
// cluster.
const extremes: List<Text> = [
  "G3 C4 E4 G4 B4 C5 D5 F5 G5 A5",
  "E2 F2 F#2 C3 Eb3 F3 G3 A3 C4 D4",
  "G3 D4",
  "E2 F2 F#2 C4 G5 A5",
  "G3 G#3 A3 Bb3 B3 C4 C#4 D4 Eb4 E4",
]

fn drone(notes: Str) -> Piece { own("Drone", "X: {notes} p\n".repeat(2)) }

test "in the most extreme chords, a warning still stands out, and nothing clips" {
  set_time_limit(120s)
  (piece, member) = (drone(extremes[each(0..5)]), each(Member.abe, Member.lucia))
  for loudness in soft_or_loud {
    expect gain_among(member, hardest_crowd(), loudness, piece: piece) > 3.0
  }

  all_tiring = List.filled(12, Part { mood: :tired, from: tiring_tick })
  for loudness in [Loudness.ff, Loudness.fff] {
    expect hear_scene(scene(member, all_tiring, loudness, piece: piece)).1 < 0.85
  }
}

test "whatever the choir is doing, it's as loud and as breathy at any device's rate" {
  set_time_limit(120s)
  (part, at) = (Part { mood: Mood.all[each(0..4)], from: 0 }, each(44_100.0, 96_000.0, 192_000.0))
  hearing = Hearing.choir(Choir(:vault).singers.map(singer => part.sound(singer.pitch, 0)), :p, [])
  var usual = Synth(rate), other = Synth(at)
  expected = listen(edit usual, hearing, after: 0.0, length: 1.5)
  heard = listen(edit other, hearing, after: 0.0, length: 1.5)
  expect (level(heard) / level(expected)).is_near(1.0, 0.1)

  // At 48 kHz, the sawtooth's rounding and the filters each take 7% off the overtones in this band.
  expect (hiss(heard, at: at) / hiss(expected)).is_near(1.0, 0.25)
}

// The power from a little above a note down to where a failing voice sags.
fn power_near(samples: [F64], pitch: Pitch) -> F64 {
  List.filled_by(16, step => power_at(samples, hertz(F64(pitch) + 0.2 - 0.1 * F64(step)))).sum()
}

// Gives the half second of the warning, and the highest sample in either channel.
fn hear_scene(hearings: [Hearing]) -> (List<F64>, F32) {
  var synth = Synth(rate), warning = List<F64>(), peak = F32(0.0)
  for tick, hearing in hearings {
    synth.play(hearing)
    samples = record(0.05, (edit block) => {
      synth.fill(edit block)
      for sample in block { peak = max(peak, sample.abs()) }
    })

    if tick >= tiring_tick { warning.append(samples) }
  }

  (warning, peak)
}

test "the chord is heard through a warning, or through twelve at once, and nothing clips" {
  set_time_limit(120s)
  parts = List.filled(12, Part { mood: :tired, from: each(10, tiring_tick) })
  hearings = scene(each(Member.abe, Member.felix, Member.lucia), parts, soft_or_loud[each(0..3)])
  (warning, peak) = hear_scene(hearings)
  (fresh, _) = hear_scene(List.filled(hearings.size, hearings[0]))
  expect peak < 0.85 and level(warning) < 1.5 * level(fresh)
  for pitch in Choir(:vault).chord().notes() {
    expect power_near(warning, pitch) > power_near(fresh, pitch) / 4.0
  }
}

test "a hole opens with a knock, and its note drops out of the sound" {
  var synth = Synth(rate), choir = Choir(:evensong)
  whole = listen(edit synth, Hearing.of_choir(choir))
  expect choir.follow(:breathe(:abe))
  opened = Hearing.of_choir(choir)
  synth.knock(1)
  expect level(listen(edit synth, opened, after: 0.0, length: 0.03)) > 1.5 * level(whole)
  broken = listen(edit synth, opened, after: 0.5)
  expect power_at(broken, hertz(41.0)) < power_at(whole, hertz(41.0)) / 30.0
}

test "a very loud chord has room to spare, and then dies away" {
  var synth = Synth(rate)
  loud = listen(edit synth, at_loudness(Hearing.of_choir(Choir(:vault)), :ff), length: 5.0)
  expect level(loud) > 0.08 and loud.all(sample => sample.abs() < 0.7)
  expect level(listen(edit synth, :silence, after: 3.0)) < 0.0001
}

// Voices on one note beat against each other, so the level is taken over the whole two seconds.
test "Listen is more than a decibel louder at fff than at ff, and doesn't clip" {
  set_time_limit(120s)
  notes = (["G2 G3 D4 B4"] + extremes)[each(0..6)]
  hearings = ["ff", "fff"].map(loudness => Hearing.of_listen(read_chord("G: {notes} {loudness}")))
  levels = hearings.map(hearing => {
    var synth = Synth(rate)
    level(listen(edit synth, hearing, after: 0.0, length: 2.0))
  })

  expect levels[1] > 1.125 * levels[0]
  expect hear_scene(List.filled(40, hearings[1])).1 < 0.85
}

// These were measured before there was an fff.
test "p to ff are as loud as they always were" {
  index = each(0..5)
  var synth = Synth(rate)
  heard = listen(edit synth, at_loudness(Hearing.of_choir(Choir(:vault)), Loudness.all[index]))
  expect level(heard).is_near([0.076034, 0.085982, 0.093840, 0.104328, 0.115427][index], 1.0e-5)
}

fn levels_line(loudness: Str) -> Hearing {
  Hearing.of_listen(read_chord("A: G2 G3 D4 B4 {loudness}"))
}

// Presses "Listen" on fff and then on another line, ten times, at moments that vary as a hand's do.
// Gives the mean level of the first second of each.
fn compare_with_fff(loudness: Str, gap: F64) -> (F64, F64) {
  var synth = Synth(rate), first = 0.0, second = 0.0
  for turn in 0..10 {
    _ = listen(edit synth, :silence, after: 3.0, length: 0.037 * F64(turn))
    first += level(listen(edit synth, levels_line("fff"), after: 0.0, length: 1.0)) / 10.0
    _ = listen(edit synth, levels_line("fff"), after: gap - 1.0, length: 0.003 * F64(turn))
    second += level(listen(edit synth, levels_line(loudness), after: 0.0, length: 1.0)) / 10.0
  }

  (first, second)
}

test "Listen at ff is softer than the fff just before it" {
  set_time_limit(120s)
  (fff, ff) = compare_with_fff("ff", each(1.5, 2.0))
  expect ff < fff
}

// The hall's echo of the fff is what the one decibel allows for.
test "Listen at p is as soft straight after fff as it is after a silence" {
  set_time_limit(120s)
  var synth = Synth(rate)
  alone = level(listen(edit synth, levels_line("p"), after: 0.0, length: 1.0))
  expect compare_with_fff("p", 1.5).1 < 1.12 * alone
}

// Listen's first half second, without the twentieth in which the last sound stops, or any echo.
fn start_without_echo(edit synth: Synth, hearing: Hearing) -> List<F64> {
  _ = sing_tick(edit synth, hearing)
  synth.hall = Hall(rate)
  listen(edit synth, hearing, after: 0.0)
}

type Earlier = silence | tried(Sample, Loudness) | performed(Mood, Loudness)

fn first_chord_at(sample: Sample, loudness: Loudness) -> Hearing {
  at_loudness(Hearing.of_listen(sample.piece().chords()[0]), loudness)
}

test "Listen sounds the same whatever was heard before, apart from the echo" (
  history: [Earlier; 2],
  sample: Sample,
  loudness: Loudness,
) {
  set_time_limit(120s)
  var used = Synth(rate), unused = Synth(rate)
  wanted = first_chord_at(sample, loudness)
  for earlier in history {
    hearing = match earlier {
      :silence => Hearing.silence
      :tried(other, its_loudness) => first_chord_at(other, its_loudness)
      :performed(mood, its_loudness) =>
        scene(:abe, List.filled(12, Part { mood, from: 0 }), its_loudness)[0]
    }

    // Pressing the chord that's already sounding only makes it last longer.
    if hearing != wanted { _ = listen(edit used, hearing, after: 0.0, length: 0.3) }
  }

  expect level(start_without_echo(edit used, wanted))
    == level(start_without_echo(edit unused, wanted))
}

// At any loudness, a voice's attack and the hall take a fifth of a second to fill the room.
test "Listen is at its own loudness from its start, and doesn't swell or shrink to it" {
  set_time_limit(120s)
  notes = (["G2 G3 D4 B4"] + extremes)[each(0..6)]
  var attacks = List<F64>()
  for loudness in ["p", "ff", "fff"] {
    var synth = Synth(rate)
    hearing = Hearing.of_listen(read_chord("G: {notes} {loudness}"))
    attacks.push(level(listen(edit synth, hearing, after: 0.0, length: 0.2)))
    start = level(listen(edit synth, hearing, after: 0.0, length: 0.3))
    expect 0.8 < start / level(listen(edit synth, hearing, after: 0.0, length: 1.5)) < 1.26
  }

  expect attacks[1] > 1.5 * attacks[0] and attacks[2] > 1.1 * attacks[1]
}

test "a Listen that takes over from another doesn't click" {
  var synth = Synth(rate)
  before = listen(edit synth, levels_line("fff"), after: 0.5 + 0.01 * F64(each(0..8)), length: 0.1)
  across = before[before.size - 1..] + listen(edit synth, levels_line("p"), after: 0.0, length: 0.1)
  expect steepest(across) <= 1.2 * steepest(before)
}

fn steepest(samples: [F64]) -> F64 {
  List.filled_by(samples.size - 1, at => (samples[at + 1] - samples[at]).abs()).max() else 0.0
}
