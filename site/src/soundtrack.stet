// Decides what the speakers play: the choir on the stage, the chord of "Listen", or silence.
import ./audio/hearing { Hearing }
import ./audio/speakers { Speakers }
import ./knocks
import ./listen
import ./replay
import ./session

live hearing = if session.is_sounding {
  Hearing.of_choir(session.on_stage)
} else if session.phase == :choosing and listen.chord is some(chord) {
  Hearing.of_listen(chord)
} else {
  Hearing.silence
}

task play {
  restart on @hearing, knocks.count

  // The speakers get the choir as it's singing or as it sang, or else the chord of "Listen", and
  // every knock that has come due.
  claim Speakers.play called
  claim before Speakers.play(played, knocks_due) {
    knocks_due == knocks.count and match session.phase {
      :conducting => played.is_of_choir(session.performance.choir)
      :replaying =>
        session.performance.sung_at(replay.playhead) is some(choir) and played.is_of_choir(choir)
      :choosing if listen.chord is some(chord) => played.is_of_listen(chord)
      else => played == :silence
    }
  }

  Speakers.play(@hearing, knocks.count)
}
