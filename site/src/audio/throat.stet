// Makes one voice's samples. A buzz passes through three resonances, which form a vowel, and some
// air is mixed in.
import ./signals { Noise, Resonator, ease, sawtooth, usual_rate }

const usual_haste = 12.0

// `openness` runs from "oo" at 0 to "ah" at 1. `hiss` is the center of the air's noise, in hertz.
pub data Posture { frequency: F64, tone: F64, air: F64, hiss: F64, openness: F64 }

// `haste` is how fast `power` follows the vowel's level, as a rate a second.
pub type Throat {
  rate: F64,
  brightness: F64,
  noise: Noise,
  phase: F64 = 0.0,
  step: F64 = 0.0,
  tone: F64 = 0.0,
  tone_step: F64 = 0.0,
  air: F64 = 0.0,
  power: F64 = 0.3,
  haste: F64 = usual_haste,
  first: Resonator = Resonator {},
  second: Resonator = Resonator {},
  ring: Resonator = Resonator {},
  hiss: Resonator = Resonator {},
}

// A shorter throat has a higher `brightness`, which scales its resonances.
pub fn Throat.new(rate: F64, brightness: F64, seed: u32) -> Throat {
  Throat { rate, brightness, noise: Noise { state: seed } }
}

// The phase is how far through one cycle the buzz is, from 0 to 1.
pub fn Throat.set_phase(edit self, phase: F64) { @phase = phase }

// A new throat's `power` is only a guess. This corrects it in a moment, after which `shape` eases
// the haste back to its usual rate.
pub fn Throat.find_level_quickly(edit self) { @haste = 10.0 * usual_haste }

// The tone reaches its new level over this many samples, since a jump would click.
pub fn Throat.shape(edit self, posture: Posture, samples: Int) {
  @step = posture.frequency / @rate
  @tone_step = (posture.tone - @tone) / F64(samples)
  @haste = ease(@haste, usual_haste, F64(samples) / @rate, 0.05)

  // At a higher rate the noise is spread over a wider band, and less of it is heard.
  @air = posture.air * (@rate / usual_rate).sqrt()

  // On a high note, a singer opens their mouth to keep the first resonance above the pitch.
  first = max((380.0 + 270.0 * posture.openness) * @brightness, posture.frequency * 1.25)
  @first.tune(first, 150.0, @rate)
  @second.tune((740.0 + 320.0 * posture.openness) * @brightness, 170.0, @rate)
  @ring.tune(2550.0 * @brightness, 320.0, @rate)
  @hiss.tune(posture.hiss * @brightness, posture.hiss * 0.6, @rate)
}

pub fn Throat.next(edit self) -> F64 {
  @phase += @step
  if @phase >= 1.0 { @phase -= 1.0 }
  @tone += @tone_step

  // Two parabolas are near enough to a sine, and give the voice its body.
  swing = 1.0 - 2.0 * @phase
  body = 4.0 * swing * (1.0 - swing.abs())
  buzz = sawtooth(@phase, @step)
  vowel = 0.2 * body + 1.3 * @first.pass(buzz) - @second.pass(buzz) + 0.4 * @ring.pass(buzz)

  // A note that hits a resonance would drown the others, so each is divided by its recent level.
  @power += (vowel * vowel - @power) * @haste / @rate
  0.25 * @tone * vowel / @power.sqrt() + @air * @hiss.pass(@noise.next())
}
