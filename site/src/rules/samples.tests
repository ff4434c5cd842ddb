// Pieces for tests to sing.
import random
import ./chord { Chord }
import ./notation { read_chord, write_chords }
import ./pieces { Piece }
import ./pitch { usual_name }
import ./score { Score }

pub const amen = "D: D3 A3 F#4 D5 p\nG/D: D3 B3 G4 D5 mp"
pub const cadence = "C: C3 G3 E4 - C5 p\nC7: C3 G3 E4 Bb4 C5 p\nF: F2 A3 F4 - C5 p"
pub const thunder = "G: G2 G3 D4 B4 fff\nEm/G: G2 G3 E4 B4 mf"
pub const thirteenth = "Gm13(no b13): G2 D3 A3 Bb3 D4 E4 F4 A4 C5 D5 ff\n"
pub const major_seventh = "Cmaj7: C3 G3 B3 C4 E4 G4 p\n"
pub const ending = "C7: C3 G3 E4 Bb4 C5 p\nF: F2 A3 F4 - C5 p"
pub const drone = "X: G3 D4 p\nX: G3 D4 p"
pub const ninth = "F: F2 C3 A3 - F4 p\nF9: F2 C3 A3 F4 G4 p"

pub fn written(title: Str, chords: Str) -> Score {
  score.read("{title}\n{chords}") else panic("it should be accepted")
}

pub fn own(title: Str, chords: Str) -> Piece { :own(Frozen.of(written(title, chords))) }

// A test can't generate a Score, so it takes one of these.
pub type Sample = evensong | aurora | vault | composed(seed: u16)

pub fn Sample.piece(self) -> Piece {
  match self {
    :evensong => :evensong
    :aurora => :aurora
    :vault => :vault
    :composed(seed) => compose(seed)
  }
}

// Any number of chords and parts, with leaps, clusters and rests.
fn compose(seed: u16) -> Piece {
  var dice = random.new(seed), chords = List<Chord>()
  (length, parts) = (2 + dice.below(15), 2 + dice.below(9))
  while chords.size < length {
    pitches = List.filled_by(parts, _ => 40 + dice.below(42)).sorted()
    words = pitches.map(pitch => {
      if dice.below(4) == 0 { "-" } else { usual_name(pitch) }
    })

    loudness = ["p", "mp", "mf", "f", "ff", "fff"][dice.below(6)]
    chords.push(read_chord("X{chords.size}: {words.join(" ")} {loudness}") catch _ { continue })
  }

  own("Study {seed}", write_chords(chords))
}
