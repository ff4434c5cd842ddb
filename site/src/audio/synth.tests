import ../rules/pitch { hertz }
import ../rules/singer { first_strain }
import ./listening { hiss, level, power_at, rate, record }

fn listen(edit synth: Synth, hearing: Hearing, after: F64 = 1.0, length: F64 = 0.5) -> List<F64> {
  synth.play(hearing)
  _ = record(after, (edit block) => synth.fill(edit block))
  record(length, (edit block) => synth.fill(edit block))
}

test "one voice that has just tired stands out from the other eleven" {
  (seat, choir) = (each(0..12), Choir(:vault))
  var synth = Synth(rate)
  var hearing = Hearing { ..Hearing(choir), loudness: each(Loudness.p, Loudness.ff) }
  fresh = listen(edit synth, hearing, after: 2.0)
  hearing.sounds[seat] = :tone(choir.singers[seat].pitch, first_strain)
  expect hiss(listen(edit synth, hearing, after: 0.0)) > 3.0 * hiss(fresh)
}

test "a hole opens with a knock, and its note drops out of the sound" {
  var synth = Synth(rate), choir = Choir(:evensong)
  whole = listen(edit synth, Hearing(choir))
  expect choir.follow(:breathe(:abe))
  opened = Hearing { ..Hearing(choir), knocks: 1 }
  expect level(listen(edit synth, opened, after: 0.0, length: 0.03)) > 1.5 * level(whole)
  broken = listen(edit synth, opened, after: 0.5)
  expect power_at(broken, hertz(41.0)) < power_at(whole, hertz(41.0)) / 30.0
}

test "the loudest chord has room to spare, and then dies away" {
  var synth = Synth(rate)
  loud = listen(edit synth, Hearing { ..Hearing(Choir(:vault)), loudness: :ff }, length: 5.0)
  expect level(loud) > 0.08 and loud.all(sample => sample.abs() < 0.7)
  expect level(listen(edit synth, Hearing {}, after: 3.0)) < 0.0001
}
