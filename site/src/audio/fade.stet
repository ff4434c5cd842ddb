// The voices that "Listen" has replaced. They fade out quickly, since a sudden stop would click.
import ../rules/singer { Loudness }
import ./voice { Voice }

const fade_seconds = 0.02

// `level` falls from 1 to 0.
pub type Fade { rate: F64, voices: List<Voice> = [], level: F64 = 0.0 }

pub fn Fade.new(rate: F64) -> Fade { Fade { rate } }

pub fn Fade.begin(edit self, take voices: List<Voice>) { (@voices, @level) = (voices, 1.0) }

// This scales the whole block, so the block has to be silent.
pub fn Fade.fill(edit self, edit block: [F32], loudness: Loudness) {
  if @level <= 0.0 { return }
  for edit voice in @voices { voice.add_to(edit block, loudness) }
  for edit sample in block {
    @level = max(0.0, @level - 0.5 / (fade_seconds * @rate))
    sample *= F32(@level)
  }
}
