// The sound of the whole choir in its hall.
import ../rules/choir { Choir }
import ../rules/chord { Chord }
import ../rules/members { Member }
import ../rules/singer { Loudness, Sound }
import ./airflow { Balance }
import ./hall { Hall }
import ./knocker { Knocker }
import ./voice { Voice, falter_ticks }

const master_volume = 0.17
const fade_seconds = 0.02

// All that there is to hear at one moment. With no sounds, the choir is silent.
// `faltered` is the singers who tired a while ago, and mustn't warn again after a pause or a jump.
// An audition is the chord of "Listen", which doesn't carry on from what was sung before.
pub data Hearing {
  sounds: List<Sound> = [],
  loudness: Loudness = :p,
  faltered: List<Member> = [],
  is_audition: Bool = false,
}

// Each singer's own sound is in their own seat. Only those who have sounded tired for half a second
// count as having warned.
pub spec fn Hearing.is_of(self, choir: Choir) -> Bool {
  @sounds.size == 12
    and @loudness == choir.loudness()
    and not @is_audition
    and every singer in choir.singers {
      @sounds[Int(singer.member)] == singer.sound()
        and @faltered.has(singer.member) == (singer.warned_ticks >= 10)
    }
}

pub fn Hearing.new(choir: Choir) -> Hearing {
  claim result.is_of(choir)

  Hearing {
    sounds: choir.singers.map(singer => singer.sound()),
    loudness: choir.loudness(),
    faltered: Member.all.filter(member => choir.singer(member).warned_ticks >= falter_ticks),
  }
}

// Everyone sings a note of the chord that they can reach, with no strain, and no note is missing.
pub spec fn Hearing.is_fresh(self, chord: Chord) -> Bool {
  @sounds.size == 12
    and @is_audition
    and @loudness == chord.loudness
    and (every pitch in chord.notes() { @sounds.has(:tone(pitch, 0)) })
    and every seat, sound in @sounds {
      sound is :tone(pitch, 0) and chord.notes().has(pitch) and Member.all[seat].can_reach(pitch)
    }
}

pub fn Hearing.fresh(chord: Chord) -> Hearing {
  claim result.is_fresh(chord)

  Hearing {
    sounds: chord.seating().map(pitch => Sound.tone(pitch, 0)),
    loudness: chord.loudness,
    is_audition: true,
  }
}

// `leaving` is the voices that an audition has replaced, and `fade` is how much of them is left.
pub type Synth {
  rate: F64,
  voices: List<Voice>,
  leaving: List<Voice> = [],
  fade: F64 = 0.0,
  hall: Hall,
  hearing: Hearing = Hearing {},
  knocker: Knocker,
}
  // Each singer has a voice of their own, which holds the sound that it was last given.
  claim @voices.size == 12
  claim every seat, voice in @voices {
    Int(voice.member) == seat and voice.sound == @hearing.sounds.get(seat)
  }

pub fn Synth.new(rate: F64) -> Synth {
  Synth {
    rate,
    voices: Member.all.map(member => Voice(member, rate)),
    hall: Hall(rate),
    knocker: Knocker(rate),
  }
}

pub fn Synth.play(edit self, hearing: Hearing) {
  claim @hearing == hearing and identical(@knocker, old @knocker)

  // A singer who has only just tired begins their warning, unless they were sounding tired already.
  claim every choir: Choir {
    if hearing.is_of(choir) {
      every seat, singer in choir.singers {
        if singer.is_tired()
            and singer.warned_ticks < 10
            and not (old @voices)[seat].is_strained() {
          @voices[seat].falter_age == 0.0
        }
      }
    }
  }

  prove every choir: Choir {
    if hearing.is_of(choir) {
      every seat, singer in choir.singers {
        if singer.is_tired() and singer.warned_ticks < 10 {
          hearing.sounds[seat].mood() == :tired and not hearing.faltered.has(Member.all[seat])
        }
      }
    }
  }

  if hearing.is_audition and hearing != @hearing {
    fresh = Member.all.map(member => Voice.ready_for(hearing.loudness, member, @rate))
    @leaving = replace(edit @voices, fresh)
    @fade = 1.0
  }

  for seat, edit voice in @voices {
    invariant every done in 0..seat {
      if hearing.sounds.get(done)?.mood() == some(:tired)
          and not hearing.faltered.has(Member.all[done])
          and not (old @voices)[done].is_strained() {
        @voices[done].falter_age == 0.0
      }
    }

    voice.make(hearing.sounds.get(seat), has_faltered: hearing.faltered.has(Member.all[seat]))
  }

  @hearing = hearing
}

pub fn Synth.knock(edit self, times: Int) {
  claim @knocker.owed == old @knocker.owed + times and identical(@knocker.age, old @knocker.age)
  claim @hearing == old @hearing

  @knocker.owe(times)
}

// Fills a silent block with stereo samples, left and right in turn.
pub fn Synth.fill(edit self, edit block: [F32]) {
  claim @hearing == old @hearing

  // Each knock that's owed is begun, once the last has had its moment, and no other is.
  spec is_due = old @knocker.owed > 0 and old @knocker.age >= 0.05
  claim @knocker.owed == old @knocker.owed - if is_due { 1 } else { 0 }

  @fade_out(edit block)
  balance = Balance(@voices.map(voice => voice.airflow()))
  for edit voice in @voices {
    voice.add_to(edit block, @hearing.loudness, balance: balance)
  }

  @knocker.add_to(edit block)
  @hall.add_to(edit block)
  for edit sample in block { sample = F32(soften(F64(sample) * master_volume)) }
}

// Voices that just stopped would click. This scales the whole block, so it has to come first.
fn Synth.fade_out(edit self, edit block: [F32]) {
  if @fade <= 0.0 { return }
  for edit voice in @leaving { voice.add_to(edit block, @hearing.loudness) }
  for edit sample in block {
    @fade = max(0.0, @fade - 0.5 / (fade_seconds * @rate))
    sample *= F32(@fade)
  }
}

// Rounds off a peak that would clip, and leaves a quiet sample nearly as it is.
fn soften(sample: F64) -> F64 {
  sample / (1.0 + sample * sample * sample * sample).sqrt().sqrt()
}
