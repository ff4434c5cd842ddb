// "Listen", which has a fresh choir sing one chord for someone who's writing a piece.
import ./audio/speakers { Speakers }
import ./rules/chord { Chord }

// The chord that's being listened to.
pub var chord: Chord? = none

pub action start(wanted: Chord) {
  restart if running

  Speakers.wake()
  @chord = wanted

  // The first sound takes a moment to come, which mustn't be taken out of the two seconds.
  await until not speakers.is_starting
  await sleep(2s)
  @chord = none
}
