// The mixer's own test, and the helpers by which the warnings, the levels and "Listen" are heard.
import ../rules/pitch { hertz }
import ./measures { level, power_at, rate, record }

// Gives `length` seconds of the sound, once it has been playing for `after`.
pub fn hear(edit synth: Synth, hearing: Hearing, after: F64 = 1.0, length: F64 = 0.5) -> List<F64> {
  synth.play(hearing)
  _ = record(after, (edit block) => synth.fill(edit block), at: synth.rate)
  record(length, (edit block) => synth.fill(edit block), at: synth.rate)
}

// A tick is a twentieth of a second.
pub fn sing_tick(edit synth: Synth, hearing: Hearing) -> List<F64> {
  hear(edit synth, hearing, after: 0.0, length: 0.05)
}

pub fn clear_echo(edit synth: Synth) { synth.hall = Hall(synth.rate) }

test "a hole opens with a knock, and its note drops out of the sound" {
  var synth = Synth(rate), choir = Choir(:evensong)
  whole = hear(edit synth, Hearing.of_choir(choir))
  expect choir.follow(:breathe(:abe))
  opened = Hearing.of_choir(choir)
  synth.knock(1)
  expect level(hear(edit synth, opened, after: 0.0, length: 0.03)) > 1.5 * level(whole)
  broken = hear(edit synth, opened, after: 0.5)
  expect power_at(broken, hertz(41.0)) < power_at(whole, hertz(41.0)) / 30.0
}
