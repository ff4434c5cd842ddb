import ./pitch { note }
import ./samples { Sample, own, thunder }

fn after(take choir: Choir, ticks: Int) -> Choir {
  for _ in 0..ticks { choir.advance() }
  choir
}

// Makes a cue of generated values: a step up or down, or a breath if there's no such step.
pub fn step_or_breathe(choir: Choir, member: Member, direction: Bool?) -> Cue {
  is_up = direction else return :breathe(member)
  choir.step(member, is_up) else :breathe(member)
}

test "a piece begins whole, with everyone on one of its notes" (sample: Sample) {
  choir = Choir(sample.piece())
  expect choir.is_whole()
  expect choir.singers.all(singer => choir.chord().notes().has(singer.pitch))
}

test "a lone singer's breath leaves a hole until a neighbor covers it" {
  var choir = Choir(:evensong)
  expect choir.follow(:breathe(:hana)) and choir.is_whole()
  expect choir.follow(:breathe(:abe)) and choir.missing_notes() == [note("F2")]
  expect choir.follow(:cross(:boris, note("F2"))) and choir.is_whole()
}

test "someone who crosses while breathing doesn't cover the note until they sing" {
  var choir = Choir(:evensong)
  expect choir.follow(:breathe(:boris)) and choir.follow(:cross(:boris, note("F2")))
  expect choir.follow(:cross(:abe, note("C3")))
  expect not after(choir, 39).is_whole() and after(choir, 40).is_whole()
}

test "nobody crosses out of their range, or out of the chord" {
  var choir = Choir(:evensong)
  expect not choir.follow(:cross(:caleb, note("F2")))
  expect not choir.follow(:cross(:caleb, note("D3")))
}

test "singers follow their part to the next chord" {
  expect after(Choir(:evensong), 199).singer(:hana).pitch == note("F4")
  expect after(Choir(:evensong), 200).singer(:hana).pitch == note("E4")
}

test "a singer whose part climbs out of reach takes the nearest note instead" {
  var choir = after(Choir(:evensong), 599)
  expect choir.unclaimed_notes() == [note("A4")]
  expect choir.follow(:cross(:hana, note("C5")))
  expect choir.unclaimed_notes().is_empty()
  expect after(choir, 1).singer(:hana).pitch == note("A4")
}

test "everyone stays on an open note" (sample: Sample, steps: List<(Member, u8, u8)>) {
  piece = sample.piece()
  var choir = Choir(piece)
  for (member, choice, ticks) in steps {
    choices = choir.choices(member)
    _ = choir.follow(:cross(member, choices[choice % choices.size]))
    choir = after(choir, ticks)
    expect choir.singers.all(singer => piece.open_notes(choir.tick).has(singer.pitch))
  }
}

test "of two equally near notes, a singer whose part rests takes the lower" {
  choir = after(Choir(own("Tie", "A: C3 - E4 - C5 p\nB: C3 D4 - F#4 C5 p")), 199)
  expect choir.singer(:greta).pitch == note("E4")
  expect after(choir, 1).singer(:greta).pitch == note("D4")
}

// Hana begins with 57,600, and spends 31 × 14 = 434 a tick.
test "at fff a voice tires on its last 35%" {
  hana = [35, 36, 132, 133].map(tick => after(Choir(own("Thunder", thunder)), tick).singer(:hana))
  expect hana.map(singer => singer.sound()) == [:tone(62, 0), :tone(62, 40), :tone(62, 100), :gasp]
}

// Emil begins with 76,800, and spends 30 × 7 = 210 a tick, so he's down to 35% at tick 166.
test "a voice tires early for the three seconds before fff, and before no other loudness" {
  (next, strain) = each(("ff", 0), ("fff", 40))
  choir = Choir(own("Rise", "G: G2 G3 D4 B4 mf\nG: G2 G3 D4 B4 {next}"))
  expect [165, 166].map(tick => after(choir, tick).singer(:emil).sound())
    == [:tone(55, 0), :tone(55, strain)]

  // Hana passes 35% at tick 72, which is too soon to matter, and a quarter at tick 128.
  expect after(choir, 127).singer(:hana).sound() == :tone(62, 0)
}

// Sings on while it listens to the sound alone. `strained` is how long each has sounded tired.
fn hear_warnings(edit choir: Choir, edit strained: [Int], ticks: Int) {
  for _ in 0..ticks {
    before = choir.singers.map(singer => singer.sound())
    choir.advance()
    for seat, singer in choir.singers {
      strained[seat] = if before[seat] is :tone(_, 40..=100) { strained[seat] + 1 } else { 0 }
      if singer.sound() == :gasp and before[seat] != :gasp { expect strained[seat] >= 60 }

      // A warning is never taken back.
      if strained[seat] > 0 { expect singer.sound().mood() != :easy }
    }
  }
}

// Nobody spends air faster than Lucia on A5. The breath sets how much she has when fff comes.
test "the highest note gets its whole warning, however suddenly it's reached or turns to fff" {
  set_time_limit(120s)
  (soft, breath) = (each("p", "ff", "fff"), 5 * each(0..40))
  chords = "X: G2 D4 A5 {soft}\n".repeat(2) + "X: G2 D4 A5 fff"
  for leap in [200, 370, 400, 430] {
    var choir = Choir(own("Summit", chords)), strained = List.filled(12, 0)
    expect choir.follow(:cross(:lucia, note("D4")))
    hear_warnings(edit choir, edit strained, breath)
    expect choir.follow(:breathe(:lucia))
    hear_warnings(edit choir, edit strained, leap - breath)
    expect choir.follow(:cross(:lucia, note("A5")))
    hear_warnings(edit choir, edit strained, 700 - leap)
  }
}

test "in any piece, every gasp follows three seconds of strain" (
  sample: Sample,
  steps: List<(Member, Bool?, u8)>,
) {
  var choir = Choir(sample.piece()), strained = List.filled(12, 0)
  for (member, direction, ticks) in steps {
    _ = choir.follow(step_or_breathe(choir, member, direction))
    hear_warnings(edit choir, edit strained, ticks)
  }
}
