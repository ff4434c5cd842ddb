import ./choir { step_or_breathe }
import ./holes { Cause }
import ./members { Member }
import ./pitch { note }
import ./samples { Sample, amen, cadence, own, thunder }

fn Recording.run_to(edit self, tick: Int) {
  while @length() < tick { @advance() }
}

test "each hole has its note, its time and its cause" {
  var recording = Recording(:evensong)
  recording.run_to(10)
  expect recording.give(:breathe(:abe))
  recording.run_to(100)
  expect recording.give(:cross(:abe, note("C3")))
  recording.run_to(105)
  expect recording.give(:cross(:boris, note("F2")))
  recording.run_to(120)
  expect recording.holes == [
    Hole { pitch: 41, from: 10, to: 50, cause: :breath(:abe) },
    Hole { pitch: 41, from: 100, to: 105, cause: :crossing(:abe) },
  ]
  expect (recording.broken_ticks, recording.unbroken_ticks, recording.longest_unbroken)
    == (45, 15, 50)
  expect recording.percent_whole() == 62
}

// June and Kira go from A4 up to C5 at 0:30, and it was Ines who'd have come up to A4.
test "a singer who follows their part off a note isn't blamed for it" {
  var recording = Recording(:vault)
  recording.run_to(599)
  expect recording.give(:cross(:ines, note("C4")))
  recording.run_to(601)
  expect recording.holes.last_where(hole => hole.pitch == note("A4"))
    == some(Hole { pitch: 69, from: 600, to: 601, cause: :change })
}

test "a breath that lasts over a change is blamed for both of its notes" {
  var recording = Recording(:evensong)
  recording.run_to(590)
  expect recording.give(:breathe(:abe))
  recording.run_to(640)
  expect recording.holes[..2] == [
    Hole { pitch: 41, from: 590, to: 600, cause: :breath(:abe) },
    Hole { pitch: 43, from: 600, to: 630, cause: :breath(:abe) },
  ]
}

// This judges a cause by the cues and the replay alone, as someone watching it would.
fn is_fair(recording: Recording, hole: Hole) -> Bool {
  now = recording.choir_at(hole.from)
  earlier = if hole.from == 0 { Choir(now.piece) } else { recording.choir_at(hole.from - 1) }
  is_change = hole.from > 0 and hole.from % 200 == 0
  owners = earlier.singers.filter(singer => {
    hole.pitch
      == if is_change { earlier.next_note(singer.member, singer.pitch) } else { singer.pitch }
  })

  (blamed, did_so) = match hole.cause {
    :change => return is_change and owners.is_empty()
    :breath(member) => (member, now.singer(member).sound() == :breath)
    :gasp(member) => (member, now.singer(member).sound() == :gasp)
    :crossing(member) => (
      member,
      recording.cues.any(given => {
        given.tick == hole.from and given.cue is :cross(moved, _) and moved == member
      }),
    )
  }

  // Someone who was already breathing in isn't blamed ahead of a partner who was still singing.
  was_silent = earlier.singer(blamed).activity is :breathing(2..=80) | :gasping(2..=80)
  did_so
    and owners.any(owner => owner.member == blamed)
    and not (was_silent and owners.any(owner => owner.is_singing()))
}

// Most of the cues come at a change, or within a breath of one.
test "every hole's cause is what really happened" (
  sample: Sample,
  steps: List<(Member, Bool?, u8)>,
) {
  var recording = Recording(sample.piece())
  for (member, direction, moment) in steps.sorted_by(step => step.2 % 48) {
    recording.run_to(Int(moment % 48 / 6) * 200 + [0, 1, 100, 160, 190, 199][moment % 6])
    _ = recording.give(step_or_breathe(recording.choir, member, direction))
  }

  recording.run_to(recording.length() + 60)
  expect recording.holes.filter(hole => not is_fair(recording, hole)) == []
}

test "two holes at once are both marked, but their time counts once" {
  var recording = Recording(:evensong)
  for member in [Member.abe, Member.kira, Member.lucia] { expect recording.give(:breathe(member)) }
  recording.run_to(60)
  expect recording.holes.map(hole => hole.pitch) == [41, 72] and recording.broken_ticks == 40
}

test "with no conductor, every piece falls apart in its first round" {
  var recording = Recording(each(Piece.evensong, Piece.aurora, Piece.vault))
  recording.run_to(1600)
  expect recording.has_fallen_apart()
  expect recording.holes.any(hole => hole.cause == :change)
  expect recording.holes.any(hole => hole.cause is :gasp(_))
}

type Pause = Int where 0 <= it <= 110

test "a replay is the performance over again, at every tick" (
  sample: Sample,
  steps: List<(Member, u8?, Pause)>,
) {
  var recording = Recording(sample.piece()), heard = List<Choir>()
  for (member, choice, pause) in steps + [(Member.abe, none, 110), (Member.june, some(0), 110)] {
    notes = recording.choir.choices(member)
    _ = recording.give(
      if choice is some(index) {
        :cross(member, notes[index % notes.size])
      } else {
        :breathe(member)
      }
    )
    for _ in 0..pause {
      heard.push(recording.choir)
      recording.advance()
    }
  }

  for tick, choir in heard { expect recording.choir_at(tick) == choir }
}

fn Recording.run_out(edit self) {
  while not @has_fallen_apart() { @advance() }
}

test "Amen, left untouched, falls apart at 2:32" {
  var recording = Recording(own("Amen", amen))
  recording.run_out()
  expect recording.holes[..2].map(hole => (hole.pitch, hole.from / 20, hole.cause))
    == [(note("G4"), 79, Cause.gasp(:greta)), (note("F#4"), 80, Cause.gasp(:greta))]
  expect (recording.length() / 20, recording.percent_whole()) == (152, 93)
  expect (recording.holes.size, recording.gasps, recording.longest_unbroken / 20) == (10, 119, 79)
}

test "a note that enters is a hole unless someone is sent to it" {
  var untouched = Recording(own("Cadence", cadence))
  var conducted = copy untouched
  untouched.run_out()
  expect untouched.holes == [Hole { pitch: note("Bb4"), from: 200, to: 400, cause: :change }]
  conducted.run_to(100)
  expect conducted.give(:cross(:kira, note("Bb4")))
  conducted.run_to(420)
  expect conducted.holes == []
  expect conducted.choir.singers.map(singer => conducted.choir.spell(singer.pitch)).join(" ")
    == "F2 F2 A3 A3 A3 A3 F4 F4 F4 C5 C5 C5"
}

test "Thunder, left untouched, falls apart at 1:37, or at 2:12 with ff on both lines" {
  (chords, first_gasp, figures) = each(
    ("{thunder}", 133, (97, 89, 6, 85)),
    (thunder.replace("fff", "ff").replace("mf", "ff"), 186, (132, 92, 9, 108)),
  )
  var recording = Recording(own("Thunder", chords))
  while recording.gasps == 0 { recording.advance() }
  expect (recording.length(), recording.gasps) == (first_gasp, 1)
  expect recording.choir.singer(:hana).sound() == :gasp
  recording.run_out()
  expect (recording.length() / 20, recording.percent_whole(), recording.holes.size, recording.gasps)
    == figures
}
