import ./pitch { note }
import ./samples { Sample, own }

fn after(take choir: Choir, ticks: Int) -> Choir {
  for _ in 0..ticks { choir.advance() }
  choir
}

test "a piece begins whole, with everyone on one of its notes" (sample: Sample) {
  choir = Choir(sample.piece())
  expect choir.is_whole()
  expect choir.singers.all(singer => choir.chord().notes().has(singer.pitch))
}

test "a lone singer's breath leaves a hole until a neighbor covers it" {
  var choir = Choir(:evensong)
  expect choir.follow(:breathe(:hana)) and choir.is_whole()
  expect choir.follow(:breathe(:abe)) and choir.missing_notes() == [note("F2")]
  expect choir.follow(:cross(:boris, note("F2"))) and choir.is_whole()
}

test "someone who crosses while breathing doesn't cover the note until they sing" {
  var choir = Choir(:evensong)
  expect choir.follow(:breathe(:boris)) and choir.follow(:cross(:boris, note("F2")))
  expect choir.follow(:cross(:abe, note("C3")))
  expect not after(choir, 39).is_whole() and after(choir, 40).is_whole()
}

test "nobody crosses out of their range, or out of the chord" {
  var choir = Choir(:evensong)
  expect not choir.follow(:cross(:caleb, note("F2")))
  expect not choir.follow(:cross(:caleb, note("D3")))
}

test "singers follow their part to the next chord" {
  expect after(Choir(:evensong), 199).singer(:hana).pitch == note("F4")
  expect after(Choir(:evensong), 200).singer(:hana).pitch == note("E4")
}

test "a singer whose part climbs out of reach takes the nearest note instead" {
  var choir = after(Choir(:evensong), 599)
  expect choir.unclaimed_notes() == [note("A4")]
  expect choir.follow(:cross(:hana, note("C5")))
  expect choir.unclaimed_notes().is_empty()
  expect after(choir, 1).singer(:hana).pitch == note("A4")
}

test "everyone stays on an open note" (sample: Sample, steps: List<(Member, u8, u8)>) {
  piece = sample.piece()
  var choir = Choir(piece)
  for (member, choice, ticks) in steps {
    choices = choir.choices(member)
    _ = choir.follow(:cross(member, choices[choice % choices.size]))
    choir = after(choir, ticks)
    expect choir.singers.all(singer => piece.open_notes(choir.tick).has(singer.pitch))
  }
}

test "of two equally near notes, a singer whose part rests takes the lower" {
  choir = after(Choir(own("Tie", "A: C3 - E4 - C5 p\nB: C3 D4 - F#4 C5 p")), 199)
  expect choir.singer(:greta).pitch == note("E4")
  expect after(choir, 1).singer(:greta).pitch == note("D4")
}
