// Ways for a test to vary a Hearing.

pub fn at_loudness(hearing: Hearing, loudness: Loudness) -> Hearing {
  match hearing {
    :silence => :silence
    :choir(sounds, _, faltered) => :choir(sounds, loudness, faltered)
    :listen(sounds, _) => :listen(sounds, loudness)
  }
}

pub fn set_sound(edit hearing: Hearing, seat: Int, sound: Sound) {
  if edit hearing is :choir(sounds, _, _) {
    sounds[seat] = sound
  } else {
    panic("it should be a choir")
  }
}
