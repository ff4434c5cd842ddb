import ./pieces { Piece, round_ticks }
import ./pitch { note }
import ./recording { Recording }

fn take_advice(piece: Piece, ticks: Int, pace: Int) -> Recording {
  var recording = Recording(piece)
  for tick in 0..ticks {
    if tick % pace == 0 and advise(recording.choir) is some(advice) {
      expect recording.give(advice.cue())
    }

    recording.advance()
  }

  recording
}

test "each piece can be held for a round, with no hole and no gasp" {
  recording =
    take_advice(each(Piece.evensong, Piece.aurora, Piece.vault), round_ticks, ticks_between_cues)
  expect recording.holes == [] and recording.gasps == 0
}

test "a beginner who takes a hint every three seconds gets through a round of Evensong" {
  expect not take_advice(:evensong, round_ticks, 60).has_fallen_apart()
}

test "a hole comes before a breath" {
  var choir = Choir(:evensong)
  expect advise(choir) == some(Advice.rest(:hana))
  expect choir.follow(:breathe(:abe))
  expect advise(choir) == some(Advice.fill(:boris, note("F2")))
}
