// The mixer, which gives each singer a voice, and adds the voices, the knocks and the hall's echo.
import ../rules/choir { Choir }
import ../rules/members { Member }
import ./airflow { Balance }
import ./fade { Fade }
import ./hall { Hall }
import ./hearing { Hearing }
import ./knocker { Knocker }
import ./voice { Voice }

const master_volume = 0.17

pub type Synth {
  rate: F64,
  voices: List<Voice>,
  hearing: Hearing = :silence,
  fade: Fade,
  knocker: Knocker,
  hall: Hall,
}
  // Each singer has a voice of their own, which holds the sound that it was last given.
  claim @voices.size == 12
  claim every seat, voice in @voices {
    Int(voice.member) == seat and voice.sound == @hearing.sounds().get(seat)
  }

pub fn Synth.new(rate: F64) -> Synth {
  voices = Member.all.map(member => Voice(member, rate))
  Synth { rate, voices, fade: Fade(rate), knocker: Knocker(rate), hall: Hall(rate) }
}

pub fn Synth.play(edit self, hearing: Hearing) {
  claim @hearing == hearing and identical(@knocker, old @knocker)

  // A singer who has only just tired begins their warning, unless they were sounding tired already.
  claim every choir: Choir {
    if hearing.is_of_choir(choir) {
      every seat, singer in choir.singers {
        if singer.is_tired()
            and singer.warned_ticks < 10
            and not (old @voices)[seat].is_strained() {
          @voices[seat].falter_age == 0.0
        }
      }
    }
  }

  prove every choir: Choir {
    if hearing.is_of_choir(choir) {
      every seat, singer in choir.singers {
        if singer.is_tired() and singer.warned_ticks < 10 {
          hearing.sounds()[seat].mood() == :tired and not hearing.has_faltered(Member.all[seat])
        }
      }
    }
  }

  // Pressing the chord that's already sounding only makes it last longer.
  if hearing is :listen(_, loudness) and hearing != @hearing {
    fresh = Member.all.map(member => Voice.for_listen(member, loudness, @rate))
    @fade.begin(replace(edit @voices, fresh))
  }

  for seat, edit voice in @voices {
    invariant every done in 0..seat {
      if hearing.sounds().get(done)?.mood() == some(:tired)
          and not hearing.has_faltered(Member.all[done])
          and not (old @voices)[done].is_strained() {
        @voices[done].falter_age == 0.0
      }
    }

    voice.make(hearing.sounds().get(seat), has_faltered: hearing.has_faltered(Member.all[seat]))
  }

  @hearing = hearing
}

pub fn Synth.knock(edit self, times: Int) {
  claim @knocker.owed == old @knocker.owed + times and identical(@knocker.age, old @knocker.age)
  claim @hearing == old @hearing

  @knocker.owe(times)
}

// Fills a silent block with stereo samples, left and right in turn.
pub fn Synth.fill(edit self, edit block: [F32]) {
  claim @hearing == old @hearing

  // Each knock that's owed is begun, once the last has had its moment, and no other is.
  spec is_due = old @knocker.owed > 0 and old @knocker.age >= 0.05
  claim @knocker.owed == old @knocker.owed - if is_due { 1 } else { 0 }

  @fade.fill(edit block, @hearing.loudness())
  balance = Balance(@voices.map(voice => voice.airflow()))
  for edit voice in @voices {
    voice.add_to(edit block, @hearing.loudness(), balance: balance)
  }

  @knocker.add_to(edit block)
  @hall.add_to(edit block)
  for edit sample in block { sample = F32(soften(F64(sample) * master_volume)) }
}

// Rounds off a peak that would clip, and leaves a quiet sample nearly as it is.
fn soften(sample: F64) -> F64 {
  sample / (1.0 + sample * sample * sample * sample).sqrt().sqrt()
}
