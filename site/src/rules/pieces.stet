// The music. A piece is a ring of chords, which goes round for as long as the choir can hold it.
import ./chord { Chord }
import ./notation { read_chord }
import ./pitch { Pitch, note }
import ./score { Score }
import ./seating { is_seating }
import ./singer { Loudness }
import ./ticks { ticks_per_second }

// The claims write this out as 200 on purpose, so that a slip here can't change them too.
pub const chord_ticks = 10 * ticks_per_second

// A star takes this long unbroken, however long a piece's round is.
pub const star_ticks = 80 * ticks_per_second

// A change is announced this long before it comes.
pub const notice_ticks = 6 * ticks_per_second

// Each choir holds the whole of its piece, so nothing that's edited later can change a performance.
pub type Piece = evensong | aurora | vault | own(Frozen<Score>)

pub const built_in: List<Piece> = [:evensong, :aurora, :vault]

pub fn Piece.title(self) -> Text {
  match self {
    :evensong => "Evensong"
    :aurora => "Aurora"
    :vault => "The Great Vault"
    :own(score) => score.title
  }
}

const evensong_chords: List<Chord> = [
  read_chord("F: F2 C3 A3 F4 - C5 p"),
  read_chord("Fmaj7: F2 C3 A3 E4 - C5 p"),
  read_chord("F6: F2 D3 A3 F4 - C5 p"),
  read_chord("Gm9: G2 D3 B♭3 F4 A4 D5 mp"),
  read_chord("Am7: A2 E3 C4 E4 G4 E5 mp"),
  read_chord("B♭maj9: B♭2 F3 C4 D4 A4 F5 mf"),
  read_chord("Gm7: G2 D3 B♭3 F4 B♭4 D5 mp"),
  read_chord("B♭m6/F: F2 D♭3 B♭3 F4 G4 D♭5 p"),
]

const aurora_chords: List<Chord> = [
  read_chord("A♭maj7: A♭2 E♭3 C4 E♭4 G4 C5 - p"),
  read_chord("A♭maj7♯11: A♭2 E♭3 C4 E♭4 G4 D5 - mp"),
  read_chord("Fm9: F2 C3 A♭3 E♭4 G4 C5 F5 mp"),
  read_chord("D♭maj7/F: F2 D♭3 A♭3 F4 A♭4 C5 F5 mp"),
  read_chord("G♭maj9: G♭2 D♭3 B♭3 F4 A♭4 D♭5 F5 mf"),
  read_chord("E♭add9/G: G2 E♭3 B♭3 F4 B♭4 E♭5 G5 mf"),
  read_chord("Cadd9/G: G2 E3 C4 E4 G4 D5 G5 mp"),
  read_chord("Cm9/G: G2 E♭3 C4 E♭4 B♭4 D5 - p"),
]

const vault_chords: List<Chord> = [
  read_chord("Gm9: G2 D3 - B♭3 D4 F4 A4 D5 mp"),
  read_chord("Gm11: G2 D3 G3 B♭3 C4 F4 A4 D5 mp"),
  read_chord("Fmaj9/A: A2 C3 F3 A3 C4 G4 A4 E5 mf"),
  read_chord("B♭maj9: B♭2 F3 - B♭3 D4 A4 C5 F5 mf"),
  read_chord("E♭maj9/B♭: B♭2 E♭3 G3 B♭3 F4 B♭4 D5 G5 f"),
  read_chord("A♭maj9♯11: A♭2 E♭3 G3 C4 E♭4 B♭4 D5 G5 f"),
  read_chord("Dm9/A: A2 D3 A3 C4 E4 A4 D5 F5 mf"),
  read_chord("D7sus♭9/A: A2 D3 - C4 E♭4 G4 A4 D5 mp"),
]

pub fn Piece.chords(self) -> [Chord] {
  match self {
    :evensong => evensong_chords
    :aurora => aurora_chords
    :vault => vault_chords
    :own(score) => score.chords
  }
}

pub fn Piece.round_ticks(self) -> Int { @chords().size * chord_ticks }

fn read_seats(names: Str) -> List<Pitch> { names.split(' ').list().map(name => note(name)) }

const evensong_seats = read_seats("F2 C3 C3 C3 A3 A3 A3 F4 F4 F4 C5 C5")
const aurora_seats = read_seats("A♭2 A♭2 E♭3 E♭3 C4 C4 E♭4 E♭4 G4 G4 G4 C5")
const vault_seats = read_seats("G2 G2 D3 D3 B♭3 B♭3 D4 D4 F4 A4 A4 D5")

// The note that each member begins on, from Abe to Lucia.
pub fn Piece.first_notes(self) -> List<Pitch> {
  claim is_seating(result, @chords()[0].notes())

  match self {
    :evensong => evensong_seats
    :aurora => aurora_seats
    :vault => vault_seats
    :own(score) => score.chords[0].seating()
  }
}

pub fn Piece.chord_at(self, tick: Size) -> read Chord {
  @chords()[tick / chord_ticks % @chords().size]
}

pub fn Piece.chord_after(self, tick: Size) -> read Chord { @chord_at(tick + chord_ticks) }

// Each round is a step louder than the last, up to ff.
pub fn Piece.loudness_at(self, tick: Size) -> Loudness {
  spec marked = @chords()[tick / 200 % @chords().size].loudness
  claim (result == :fff) == (marked == :fff)
  claim marked == :fff or Int(result) == min(Int(marked) + tick / (200 * @chords().size), 4)

  written = @chord_at(tick).loudness
  if written == :fff { return :fff }
  Loudness.all[min(Int(written) + tick / @round_ticks(), Int(Loudness.ff))]
}

pub fn ticks_until_change(tick: Size) -> Int { chord_ticks - tick % chord_ticks }

pub fn is_change_near(tick: Size) -> Bool { ticks_until_change(tick) <= notice_ticks }

// A note is open while it's in the chord, and for the last six seconds before it enters.
pub spec fn Piece.is_open(self, pitch: Pitch, tick: Size) -> Bool {
  @chord_at(tick).parts.has(some(pitch))
    or (tick % 200 >= 80
      and @chord_at(tick).lets_in(pitch, @chords()[(tick / 200 + 1) % @chords().size]))
}

// The notes that may be sung. A note that's about to enter opens early, since otherwise there would
// be no way to have it covered when it comes.
pub fn Piece.open_notes(self, tick: Size) -> List<Pitch> {
  claim every pitch: Pitch { result.has(pitch) == @is_open(pitch, tick) }

  chord = @chord_at(tick)
  if not is_change_near(tick) { return chord.notes() }

  // A part may enter on a note that another has now.
  chord.notes() + chord.entering(@chord_after(tick)).filter(pitch => not chord.notes().has(pitch))
}
