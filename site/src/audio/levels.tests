// How loud the choir is, at each loudness and on each device.
import ../rules/choir { Choir }
import ../rules/singer { Loudness, Mood }
import ./hearing { Hearing, at_loudness }
import ./measures { hiss, level, rate }
import ./scenes { Part }
import ./synth { Synth, hear }

test "a very loud chord has room to spare, and then dies away" {
  var synth = Synth(rate)
  loud = hear(edit synth, at_loudness(Hearing.of_choir(Choir(:vault)), :ff), length: 5.0)
  expect level(loud) > 0.08 and loud.all(sample => sample.abs() < 0.7)
  expect level(hear(edit synth, :silence, after: 3.0)) < 0.0001
}

test "each loudness from p to ff keeps its measured level" {
  index = each(0..5)
  var synth = Synth(rate)
  heard = hear(edit synth, at_loudness(Hearing.of_choir(Choir(:vault)), Loudness.all[index]))
  expect level(heard).is_near([0.076034, 0.085982, 0.093840, 0.104328, 0.115427][index], 1.0e-5)
}

test "whatever the choir is doing, it's as loud and as breathy at any device's rate" {
  set_time_limit(120s)
  (part, at) = (Part { mood: Mood.all[each(0..4)], from: 0 }, each(44_100.0, 96_000.0, 192_000.0))
  hearing = Hearing.choir(Choir(:vault).singers.map(singer => part.sound(singer.pitch, 0)), :p, [])
  var usual = Synth(rate), other = Synth(at)
  expected = hear(edit usual, hearing, after: 0.0, length: 1.5)
  heard = hear(edit other, hearing, after: 0.0, length: 1.5)
  expect (level(heard) / level(expected)).is_near(1.0, 0.1)

  // At 48 kHz, the sawtooth's rounding and the filters each take 7% off the overtones in this band.
  expect (hiss(heard, at: at) / hiss(expected)).is_near(1.0, 0.25)
}
