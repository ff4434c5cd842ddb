// Choirs for the synthesizer's tests to hear, including some that no performance would reach.
import ../rules/choir { Choir }
import ../rules/members { Member }
import ../rules/pieces { Piece }
import ../rules/pitch { Pitch }
import ../rules/singer { Loudness, Mood, Sound, first_strain }
import ./hearing { Hearing }
import ./measures { rate, record }
import ./synth { Synth }

// The softest loudness, the loudest that the rounds reach, and the loudest of all.
pub const p_ff_and_fff: List<Loudness> = [:p, :ff, :fff]

// Chords that someone might write: as high and as low as the choir goes, in unison, and in a
// cluster.
pub const extremes: List<Text> = [
  "G3 C4 E4 G4 B4 C5 D5 F5 G5 A5",
  "E2 F2 F#2 C3 Eb3 F3 G3 A3 C4 D4",
  "G3 D4",
  "E2 F2 F#2 C4 G5 A5",
  "G3 G#3 A3 Bb3 B3 C4 C#4 D4 Eb4 E4",
]

pub const tiring_tick = 30
pub type SceneTick = Int where 0 <= it < tiring_tick + 10

// A singer takes up this mood at the tick `from`. They're at ease until then, unless they'll gasp.
pub data Part { mood: Mood, from: SceneTick }

pub fn Part.sound(self, pitch: Pitch, tick: Int) -> Sound {
  match (@mood, tick >= @from) {
    (:gasping, true) => :gasp
    (:breathing, true) => :breath
    (:tired, true) | (:gasping, false) => :tone(pitch, 100)
    else => :tone(pitch, 0)
  }
}

// Two seconds in which `member` tires at `tiring_tick`, while the others play their parts.
pub fn scene(
  member: Member,
  parts: [Part],
  loudness: Loudness,
  piece: Piece = :vault,
) -> List<Hearing> {
  singers = Choir(piece).singers
  List.filled_by(tiring_tick + 10, tick => {
    var sounds = singers.map(singer => parts[Int(singer.member)].sound(singer.pitch, tick))
    sounds[Int(member)] =
      :tone(singers[Int(member)].pitch, if tick < tiring_tick { 0 } else { first_strain })
    Hearing.choir(sounds, loudness, [])
  })
}

// Gives the half second of the warning, and the highest sample in either channel.
pub fn hear_scene(hearings: [Hearing]) -> (List<F64>, F32) {
  var synth = Synth(rate), warning = List<F64>(), peak = F32(0.0)
  for tick, hearing in hearings {
    synth.play(hearing)
    samples = record(0.05, (edit block) => {
      synth.fill(edit block)
      for sample in block { peak = max(peak, sample.abs()) }
    })

    if tick >= tiring_tick { warning.append(samples) }
  }

  (warning, peak)
}
