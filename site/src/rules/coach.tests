import ./pieces { Piece, star_ticks }
import ./pitch { note }
import ./recording { Recording }
import ./samples { Sample, own }

// Takes a hint every `pace` ticks, up to and including the last.
pub fn take_advice(piece: Piece, ticks: Int, pace: Int) -> Recording {
  var recording = Recording(piece)
  for tick in 0..=ticks {
    if tick > 0 { recording.advance() }
    if tick % pace == 0 and advise(recording.choir) is some(advice) {
      expect recording.give(advice.cue())
    }
  }

  recording
}

test "each piece can be held for a round, with no hole and no gasp" {
  recording =
    take_advice(each(Piece.evensong, Piece.aurora, Piece.vault), star_ticks, ticks_between_cues)
  expect recording.holes == [] and recording.gasps == 0
}

test "a beginner who takes a hint every three seconds gets through a round of Evensong" {
  expect not take_advice(:evensong, star_ticks, 60).has_fallen_apart()
}

test "a hole comes before a breath" {
  var choir = Choir(:evensong)
  expect advise(choir) == some(Advice.rest(:hana))
  expect choir.follow(:breathe(:abe))
  expect advise(choir) == some(Advice.fill(:boris, note("F2")))
}

test "in any piece, every hint can be followed, and put into words" (sample: Sample) {
  var choir = Choir(sample.piece())
  for tick in 0..600 {
    if tick % ticks_between_cues == 0 and advise(choir) is some(advice) {
      expect not advice.describe(choir).is_empty() and choir.follow(advice.cue())
    }

    choir.advance()
  }
}

test "a hint spells each note as its own chord does" {
  choir = Choir(own("Turn", "D: D3 F#4 - p\nGb: Db3 Gb4 Bb4 p"))
  expect Advice.prepare(:kira, 66, 66).describe(choir)
    == "G♭4 is coming. Drag Kira to F♯4 to meet it."
  expect Advice.prepare(:kira, 70, 70).describe(choir)
    == "B♭4 is coming. Drag Kira to B♭4 to meet it."
}
