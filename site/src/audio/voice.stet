// Turns what a singer is doing into the posture of their throat, from one moment to the next.
import math { pi, tau }
import ../rules/members { Member }
import ../rules/pitch { hertz }
import ../rules/singer { Loudness, Sound, breath_ticks }
import ../rules/ticks { ticks_per_second }
import ./airflow { Airflow, Balance }
import ./signals { ease }
import ./throat { Posture, Throat }

// How far a voice has sagged when it gives out, in semitones.
const deepest_sag = 0.65
pub const falter_ticks = ticks_per_second / 2
const falter_seconds = F64(falter_ticks) / F64(ticks_per_second)
const pant_seconds = 0.8
const breath_seconds = F64(breath_ticks) / F64(ticks_per_second)

// `age` is the seconds since the voice began to sing, tire, breathe or gasp. The fields from
// `pitch` on trail what the rules say, so that nothing jumps.
pub type Voice {
  pub readonly member: Member,
  rate: F64,
  throat: Throat,
  pub readonly sound: Sound? = none,
  is_newly_tired: Bool = false,
  clock: F64 = 0.0,
  age: F64 = 0.0,
  pub readonly falter_age: F64 = falter_seconds,
  pitch: F64 = 60.0,
  strain: F64 = 0.0,
  tone: F64 = 0.0,
  air: F64 = 0.0,
  force: F64 = 0.0,
}
  claim if @is_newly_tired { @is_strained() }

pub spec fn Voice.is_strained(self) -> Bool { @sound is some(:tone(_, 1..=100)) }

pub fn Voice.new(member: Member, rate: F64) -> Voice {
  seed = u32(Int(member) + 1) *% 2_654_435_761
  Voice { member, rate, throat: Throat(rate, 0.95 + 0.022 * F64(Int(member)), seed) }
}

// "Listen" is too short to swell, so its voices are at their loudness from the start.
pub fn Voice.for_listen(member: Member, loudness: Loudness, rate: F64) -> Voice {
  var voice = Voice(member, rate)
  voice.force = force_of(loudness)
  voice.throat.set_phase(first_phase(member))
  voice.throat.find_level_quickly()
  voice
}

// Voices that began a note in step would be too loud until they'd drifted apart, and evenly spaced
// ones would cancel each other. The remainders of squares by a prime are scattered much as random
// numbers are, yet are the same for every "Listen". The first prime above twelve seats is 13.
fn first_phase(member: Member) -> F64 { F64(Int(member) * Int(member) % 13) / 13.0 }

pub fn Voice.make(edit self, sound: Sound?, has_faltered: Bool = false) {
  is_newly_tired = sound?.mood() == some(:tired) and not has_faltered
  if is_newly_tired and not @is_newly_tired { @falter_age = 0.0 }
  @is_newly_tired = is_newly_tired
  if sound?.mood() != @sound?.mood() { @age = 0.0 }
  if sound is some(:tone(pitch, _)) and @sound is not some(:tone(_, _)) { @pitch = F64(pitch) }
  @sound = sound
}

// Adds the voice to a few milliseconds of stereo samples, from where its singer stands.
pub fn Voice.add_to(
  edit self,
  edit block: [F32],
  loudness: Loudness,
  balance: Balance = Balance {},
) {
  frames = block.size / 2
  @glide(F64(frames) / @rate, loudness, balance)
  @throat.shape(@posture(), frames)
  angle = (0.12 + 0.76 * F64(Int(@member)) / 11.0) * pi / 2.0
  (left, right) = (angle.cos(), angle.sin())
  for frame in 0..frames {
    sample = @throat.next()
    block[2 * frame] += F32(sample * left)
    block[2 * frame + 1] += F32(sample * right)
  }
}

fn Voice.glide(edit self, elapsed: F64, loudness: Loudness, balance: Balance) {
  @clock += elapsed
  @age += elapsed
  @falter_age += elapsed
  @force = ease(@force, force_of(loudness), elapsed, 0.6)
  @air = ease(@air, balance.mix(@airflow()), elapsed, 0.02)
  if @sound is some(:tone(pitch, strain)) {
    @pitch = ease(@pitch, F64(pitch), elapsed, 0.05 + 0.04 * @quirk())
    @strain = ease(@strain, F64(strain) / 100.0, elapsed, 0.08)
    @tone = ease(@tone, 1.0, elapsed, 0.07)
  } else {
    @strain = ease(@strain, 0.0, elapsed, 0.3)
    @tone = ease(@tone, 0.0, elapsed, 0.04)
  }
}

// It rises evenly from 0 at p to 1 at ff. A climax has to stand out, so fff is two steps more.
fn force_of(loudness: Loudness) -> F64 {
  if loudness == :fff { 1.5 } else { F64(Int(loudness)) / F64(Int(Loudness.ff)) }
}

pub fn Voice.airflow(self) -> Airflow {
  sound = @sound else return Airflow {}
  match sound {
    :tone(_, _) => Airflow { leak: 0.015 + 0.7 * @strain, falter: @falter() }
    :breath => Airflow { intake: 0.3 * swell(@age, breath_seconds) }
    :gasp => {
      panting = 1.3 * swell(@age.floor_mod(pant_seconds), 0.6) / (1.0 + @age)
      Airflow { intake: 2.0 * swell(@age, 0.45) + panting }
    }
  }
}

// A voice catches for a moment as it tires, which draws the ear to it.
fn Voice.falter(self) -> F64 {
  if @sound?.mood() == some(:tired) { swell(@falter_age, falter_seconds) } else { 0.0 }
}

fn Voice.posture(self) -> Posture {
  vibrato = @wobble(4.7 + 1.1 * @quirk()) * (0.08 + 0.08 * @force + 0.1 * @strain)
  drift = 0.03 * @wobble(0.17 + 0.2 * @quirk())
  sag = deepest_sag * @strain + 0.7 * @falter()
  tremor = 1.0 + 0.35 * @strain * @wobble(7.0 + @quirk())
  volume = 0.6 + 0.4 * @force
  Posture {
    frequency: hertz(@pitch + vibrato + drift - sag),
    tone: @tone * tremor * volume,
    air: @air * volume,
    hiss: match @sound {
      some(:breath) => 1100.0 + 350.0 * min(@age, breath_seconds)
      some(:gasp) => 1000.0 + 2000.0 * @age.floor_mod(pant_seconds)
      else => 3000.0 + 1500.0 * @falter()
    },
    openness: @force,
  }
}

fn Voice.wobble(self, frequency: F64) -> F64 {
  (tau * (@clock * frequency + @quirk()).floor_mod(1.0)).sin()
}

// A number from 0 to 1 that's unlike a neighbor's, so that no two voices move together.
fn Voice.quirk(self) -> F64 { F64(Int(@member) * 5 % 12) / 12.0 }

// Rises from 0 to 1 and falls back over `length`, and then stays at 0.
fn swell(age: F64, length: F64) -> F64 {
  if age < length { (pi * age / length).sin() } else { 0.0 }
}
