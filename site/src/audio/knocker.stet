// The wooden knock that marks the moment when a hole opens.
import math { tau }

const knock_seconds = 0.3

// Knocks that arrive together, as after a slow frame, are sounded this many seconds apart.
const knock_spacing = 0.05

// `owed` is the knocks that have yet to begin, and `age` is the seconds since the last one did.
pub type Knocker { rate: F64, pub readonly owed: Int = 0, pub readonly age: F64 = knock_seconds }

pub fn Knocker.new(rate: F64) -> Knocker { Knocker { rate } }

pub fn Knocker.owe(edit self, knocks: Int) { @owed += knocks }

pub fn Knocker.add_to(edit self, edit block: [F32]) {
  if @owed > 0 and @age >= knock_spacing {
    @owed -= 1
    @age = 0.0
  }

  for frame in 0..block.size / 2 {
    if @age >= knock_seconds { return }
    wood = (tau * 185.0 * @age).sin() + 0.6 * (tau * 830.0 * @age).sin()
    sample = F32(2.0 * wood * (-35.0 * @age).exp())
    block[2 * frame] += sample
    block[2 * frame + 1] += sample
    @age += 1.0 / @rate
  }
}
