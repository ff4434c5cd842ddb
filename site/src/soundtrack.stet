// Decides what the speakers play: the choir on the stage, the chord of "Listen", or silence.
import ./audio/speakers { Speakers }
import ./audio/synth { Hearing }
import ./knocks
import ./listen
import ./replay
import ./session

live hearing = if session.is_sounding {
  Hearing(session.on_stage)
} else if session.phase == :choosing and listen.chord is some(chord) {
  Hearing.fresh(chord)
} else {
  Hearing {}
}

task play {
  restart on @hearing, knocks.count

  // The speakers get the choir as it's singing or as it sang, or else the chord of "Listen", and
  // every knock that has come due.
  claim Speakers.play called
  claim before Speakers.play(played, knocks_due) {
    knocks_due == knocks.count and match session.phase {
      :conducting => played.is_of(session.performance.choir)
      :replaying => session.performance.sung_at(replay.playhead) is some(choir) and played.is_of(choir)
      :choosing if listen.chord is some(chord) => played.is_fresh(chord)
      else => played.sounds.is_empty()
    }
  }

  Speakers.play(@hearing, knocks.count)
}
