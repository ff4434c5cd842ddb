// The small parts that the voices are built from.
import math { pi }

// The sound is tuned for this many samples a second, and adjusted for a device that has another.
pub const usual_rate = 48_000.0

// Moves a value toward its target, by the share that's due after `elapsed` of a `lag` in seconds.
pub fn ease(value: F64, target: F64, elapsed: F64, lag: F64) -> F64 {
  // Settling exactly keeps a fade out of the tiniest floats, which are slow to compute with.
  if value.is_near(target, 1.0e-6) { return target }
  target + (value - target) * (-elapsed / lag).exp()
}

// A sawtooth at a phase from 0 to 1. Its jump is rounded off over one `step` on each side, since a
// sharp one would alias.
pub fn sawtooth(phase: F64, step: F64) -> F64 {
  ramp = 1.0 - 2.0 * phase
  if phase < step {
    nearness = 1.0 - phase / step
    return ramp - nearness * nearness
  }

  if phase > 1.0 - step {
    nearness = 1.0 - (1.0 - phase) / step
    return ramp + nearness * nearness
  }

  ramp
}

// White noise, by xorshift, which is cheap enough to call for every sample.
pub data Noise { state: u32 }

pub fn Noise.next(edit self) -> F64 {
  @state ^= @state <<% 13
  @state ^= @state >> 17
  @state ^= @state <<% 5
  F64(@state) / 2_147_483_648.0 - 1.0
}

// A band-pass filter. It's of the state-variable kind, which stays stable while it's retuned.
pub data Resonator {
  slope: F64 = 0.0,
  damping: F64 = 0.0,
  scale: F64 = 0.0,
  band: F64 = 0.0,
  low: F64 = 0.0,
}

pub fn Resonator.tune(edit self, center: F64, width: F64, rate: F64) {
  @slope = (pi * min(center / rate, 0.45)).tan()
  @damping = width / center
  @scale = 1.0 / (1.0 + @slope * (@slope + @damping))
}

pub fn Resonator.pass(edit self, input: F64) -> F64 {
  output = @scale * (@band + @slope * (input - @low))
  @band = 2.0 * output - @band
  @low += 2.0 * @slope * output
  output * @damping
}
