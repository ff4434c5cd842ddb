// Ways for a test to record samples, and to measure them.
import math { tau }
import ../rules/pitch { hertz }

// A browser's usual rate, in samples a second. A test can record `at` another.
pub const rate = 48_000.0

// Calls `fill` as the browser would, and mixes the two channels.
pub fn record(seconds: F64, fill: fn(edit [F32]), at: F64 = rate) -> List<F64> {
  var samples = List<F64>()
  while F64(samples.size) < seconds * at {
    var block = List.filled(256, F32(0.0))
    fill(edit block)
    for frame in 0..128 {
      samples.push(F64(block[2 * frame] + block[2 * frame + 1]) / 2.0)
    }
  }

  samples
}

pub fn level(samples: [F64]) -> F64 { (samples.sum(x => x * x) / F64(samples.size)).sqrt() }

// The power at one frequency, by a Fourier sum under a Hann window.
pub fn power_at(samples: [F64], frequency: F64, at: F64 = rate) -> F64 {
  var real = 0.0, imaginary = 0.0
  for index, sample in samples {
    weighted = sample * (1.0 - (tau * F64(index) / F64(samples.size)).cos()) / F64(samples.size)
    angle = tau * (frequency * F64(index) / at).floor_mod(1.0)
    real += weighted * angle.cos()
    imaginary += weighted * angle.sin()
  }

  real * real + imaginary * imaginary
}

// How far the strongest frequency near a pitch is from it, in hundredths of a semitone.
pub fn cents_off(samples: [F64], pitch: Int) -> Int {
  offsets = List.filled_by(41, step => step * 5 - 100)
  offsets.max_by(cents => power_at(samples, hertz(F64(pitch) + F64(cents) / 100.0))) else 0
}

// The power from 4 to 6 kHz, where there's little but breath. It's taken in short pieces, so that
// the window doesn't favor the middle of the samples.
pub fn hiss(samples: [F64], at: F64 = rate) -> F64 {
  band = List.filled_by(8, step => 4125.0 + 250.0 * F64(step))
  size = (256.0 * at / rate).to_int_clamped()
  pieces = samples.size / size
  var total = 0.0
  for piece in 0..pieces {
    heard = samples[size * piece..size * (piece + 1)]
    total += band.sum(frequency => power_at(heard, frequency, at: at))
  }

  total / F64(pieces)
}
