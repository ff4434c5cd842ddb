// What the synthesizer is told to sing at one moment.
import ../rules/choir { Choir }
import ../rules/chord { Chord }
import ../rules/members { Member }
import ../rules/singer { Loudness, Sound }
import ./voice { falter_ticks }

// The sounds are in order of seats, from Abe to Lucia. A choir carries on from what it last sang,
// but the chord of "Listen" has new voices. `faltered` is the singers who tired a while ago, and
// mustn't warn again after a pause or a jump.
pub type Hearing =
  | silence
  | choir(sounds: List<Sound>, loudness: Loudness, faltered: List<Member>)
  | listen(sounds: List<Sound>, loudness: Loudness)

// Each singer's own sound is in their own seat. Only those who have sounded tired for half a second
// count as having warned.
pub spec fn Hearing.is_of_choir(self, choir: Choir) -> Bool {
  self is :choir(sounds, loudness, faltered)
    and sounds.size == 12
    and loudness == choir.loudness()
    and every singer in choir.singers {
      sounds[Int(singer.member)] == singer.sound()
        and faltered.has(singer.member) == (singer.warned_ticks >= 10)
    }
}

pub fn Hearing.of_choir(choir: Choir) -> Hearing {
  claim result.is_of_choir(choir)

  faltered = Member.all.filter(member => choir.singer(member).warned_ticks >= falter_ticks)
  :choir(choir.singers.map(singer => singer.sound()), choir.loudness(), faltered)
}

// Everyone sings a note of the chord that they can reach, with no strain, and no note is missing.
pub spec fn Hearing.is_of_listen(self, chord: Chord) -> Bool {
  self is :listen(sounds, loudness)
    and sounds.size == 12
    and loudness == chord.loudness
    and (every pitch in chord.notes() { sounds.has(:tone(pitch, 0)) })
    and every seat, sound in sounds {
      sound is :tone(pitch, 0) and chord.notes().has(pitch) and Member.all[seat].can_reach(pitch)
    }
}

pub fn Hearing.of_listen(chord: Chord) -> Hearing {
  claim result.is_of_listen(chord)

  :listen(chord.seating().map(pitch => Sound.tone(pitch, 0)), chord.loudness)
}

pub fn Hearing.sounds(self) -> [Sound] {
  match self {
    :silence => []
    :choir(sounds, _, _) | :listen(sounds, _) => sounds
  }
}

// In a silence the voices relax to p, so a choir swells in after one.
pub fn Hearing.loudness(self) -> Loudness {
  match self {
    :silence => :p
    :choir(_, loudness, _) | :listen(_, loudness) => loudness
  }
}

pub fn Hearing.has_faltered(self, member: Member) -> Bool {
  self is :choir(_, _, faltered) and faltered.has(member)
}
