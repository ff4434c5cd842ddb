import ./measures { cents_off, hiss, level, power_at, rate, record }

// Half a second of a sound, once the voice has settled into it.
fn hear(edit voice: Voice, sound: Sound?, loudness: Loudness = :p) -> List<F64> {
  voice.make(sound)
  _ = record(0.5, (edit block) => voice.add_to(edit block, loudness))
  record(0.5, (edit block) => voice.add_to(edit block, loudness))
}

test "a fresh voice is in tune, and a tired one is flat and breathy" {
  member = Member.all[each(0..12)]
  pitch = member.lowest + 4
  var voice = Voice(member, rate)
  fresh = hear(edit voice, :tone(pitch, 0))
  tired = hear(edit voice, :tone(pitch, 40))
  spent = hear(edit voice, :tone(pitch, 100))
  expect cents_off(fresh, pitch).abs() <= 5
  expect -35 <= cents_off(tired, pitch) <= -20
  expect cents_off(spent, pitch) <= -55
  expect hiss(tired) > 10.0 * hiss(fresh)
  expect hiss(spent) > 2.0 * hiss(tired)
}

test "the strongest warning is still the singer's note, flat, with breath and no whistle" {
  member = Member.all[each(0..12)]
  pitch = member.lowest + 4
  var voice = Voice(member, rate)
  _ = hear(edit voice, :tone(pitch, 0))
  voice.make(:tone(pitch, 40))
  balance = Balance(List.filled(11, Airflow { leak: 1.0, intake: 3.0 }))
  warning = record(0.5, (edit block) => voice.add_to(edit block, :p, balance: balance))
  expect -100 <= cents_off(warning, pitch) <= -50

  // A whistle would put much of the power at one frequency.
  spectrum =
    List.filled_by(60, step => power_at(warning[11_000..12_000], 3000.0 + 50.0 * F64(step)))
  expect spectrum.all(power => power < spectrum.sum() / 5.0)
}

test "breathing in makes a noise, but no note" {
  var voice = Voice(:hana, rate)
  sung = hear(edit voice, :tone(69, 0))
  drawn = hear(edit voice, each(Sound.breath, Sound.gasp))
  expect power_at(drawn, 440.0) < power_at(sung, 440.0) / 1000.0
  expect level(drawn) > level(sung) / 10.0
  expect level(hear(edit voice, none)) < 0.0001
}

test "no voice drowns another, anywhere in their ranges" {
  var levels = List<F64>()
  for member in Member.all {
    var voice = Voice(member, rate)
    for pitch in member.lowest..=member.highest {
      levels.push(level(hear(edit voice, :tone(pitch, 0))))
    }
  }

  expect (levels.max() else 0.0) < 2.0 * (levels.min() else 0.0)
}

test "a loud chord is louder" {
  var voice = Voice(:dev, rate)
  soft = level(hear(edit voice, :tone(57, 0)))
  expect level(hear(edit voice, :tone(57, 0), loudness: :ff)) > 1.2 * soft
}
