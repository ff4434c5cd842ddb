import ./choir { step_or_breathe }
import ./samples { Sample, amen, own }

test "a link has the cues, and the pauses between them" {
  recording = read("evensong-240-50b41-10a") else panic("it should be read")
  expect recording.cues.map(given => (given.tick, given.cue))
    == [(50, Cue.cross(:boris, 41)), (60, Cue.breathe(:abe))]
  expect recording.length() == 240 and recording.holes.is_empty()
}

fn conduct(piece: Piece, steps: [(Member, Bool?, u8)]) -> Recording {
  var recording = Recording(piece)
  recording.advance()
  for (member, direction, pause) in steps {
    _ = recording.give(step_or_breathe(recording.choir, member, direction))
    if not sing_for(edit recording, pause) or recording.has_fallen_apart() { break }
  }

  recording
}

test "a performance comes back from its link" (sample: Sample, steps: List<(Member, Bool?, u8)>) {
  recording = conduct(sample.piece(), steps)
  expect read(write(recording)) == some(recording)
}

test "a link is refused wherever it's cut short" (
  sample: Sample,
  steps: List<(Member, Bool?, u8)>,
) {
  text = write(conduct(sample.piece(), steps))
  starts = List.filled_by(text.size, size => "{text[..size]}")
  expect starts.filter(start => read(start) is not none) == []
}

// Each is a conducted round of one piece, and then fifteen seconds with no cues.
const sent_links: Str = embed "golden/sent-links.txt"

// The proofs compare a performance with its link under the same rules. This notices a change to the
// music or the breathing, which would alter links that people already have.
test "a link that was sent earlier still has the same holes and gasps, and ends with the same air" {
  endings = sent_links.lines().map(text => {
    sent = read(text) else panic("it should be read")
    (sent.holes.size, sent.broken_ticks, sent.gasps, sent.choir.singers.sum(singer => singer.air))
  })

  expect endings == [(0, 0, 0, 456_510), (0, 0, 1, 427_120), (3, 100, 2, 443_935)]
}

test "a link to an impossible performance is refused" {
  expect read(each("", "evensong", "opera-20", "evensong-0", "evensong-20-", "evensong-20-é1aé"))
    is none
  expect read(each("evensong-20-21a", "evensong-20-1z", "evensong-20-1a72", "evensong-20-1a999"))
    is none
  expect read(each("evensong-20-1a-1a", "evensong-9000", "evensong-99999999999999")) is none
}

test "a link can't give a cue once the chord has fallen apart" {
  expect read("evensong-200-0a48")?.has_fallen_apart() == some(true)
  expect read("evensong-200-0a48-200a41")?.cues is none
}

test "no text makes the reader panic" (text: Text) { _ = read("vault-40-{text}") }

test "a link carries its piece, in nothing but letters, digits and dashes" {
  recording = conduct(own("Amen - 100% <b> & #2 ♯", amen), [(:greta, none, 50)])
  expect read(write(recording))?.choir.piece.title() == some("Amen - 100% <b> & #2 ♯")
  expect write(recording).bytes.all(byte => byte is 'a'..='z' | '0'..='9' | '-')
}

test "a link whose piece breaks a rule is refused" {
  (chord, is_good) = each(
    ("X: C3 G3 E4 - C5 p", true),
    ("X: E2 F2 F#2 G2 E4 p", false),
    ("X: C3 E4 - G#5 A5 p", false),
    ("X: D2 A3 F4 - - p", false),
    ("X: C4 E4 G4 - - p", false),
    ("X: C3 E4 Fb4 - - p", false),
    ("X: C3 E4 p", false),
    ("", false),
  )
  piece = codec.hex("Altered\nC: C3 G3 E4 - C5 p\n{chord}")
  expect (read("begin-own{piece}-20-end") is not none) == is_good
  expect read("begin-own{piece}{each("0", "ff", "zz")}-20-end") is none
}
