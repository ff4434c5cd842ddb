// The echo of a small stone chapel, made by eight delay lines that feed one another. It's kept
// short, so that a hole in the chord can still be heard.
import ./signals { usual_rate }

const delays = [0.0297, 0.0371, 0.0411, 0.0479, 0.0571, 0.0677, 0.0793, 0.0899]
const decay_seconds = 1.9
const wetness = 0.24

data Echo { samples: List<F64>, feedback: F64, at: Int = 0, muffled: F64 = 0.0 }

// `clarity` is how far a muffled echo catches up in one sample.
pub type Hall { echoes: List<Echo>, clarity: F64 }

pub fn Hall.new(rate: F64) -> Hall {
  Hall {
    echoes: delays.map(delay => Echo {
      samples: List.filled((delay * rate).to_int_clamped(1, 100_000), 0.0),
      feedback: (0.001).pow(delay / decay_seconds),
    }),
    clarity: 1.0 - (0.45).pow(usual_rate / rate),
  }
}

pub fn Hall.add_to(edit self, edit block: [F32]) {
  for frame in 0..block.size / 2 {
    var total = 0.0
    for edit echo in @echoes {
      echo.muffled += @clarity * (echo.samples[echo.at] * echo.feedback - echo.muffled)
      total += echo.muffled
    }

    // The tiny offset keeps a long silence out of the smallest floats, which are slow.
    shared = F64(block[2 * frame] + block[2 * frame + 1]) / 2.0 - total / 4.0 + 1.0e-12
    for index, edit echo in @echoes {
      echo.samples[echo.at] = shared + echo.muffled
      echo.at = if echo.at + 1 == echo.samples.size { 0 } else { echo.at + 1 }
      block[2 * frame + index % 2] += F32(wetness * echo.muffled)
    }
  }
}
