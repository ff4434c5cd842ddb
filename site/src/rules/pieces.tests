import ./members { Member }
import ./samples { amen, own, thunder }

test "the chords go round, and get louder until they're very loud" {
  piece = Piece.evensong
  expect [0, 199, 200, 1599, 1600].map(tick => piece.chord_at(tick).name)
    == ["F", "F", "Fmaj7", "B♭m6/F", "F"]
  expect [0, 1000, 1600, 2600, 160_000].map(tick => piece.loudness_at(tick))
    == [:p, :mf, :mp, :f, :ff]
}

test "an entering note opens six seconds early" {
  expect not Piece.evensong.open_notes(479).has(note("A4"))
  expect Piece.evensong.open_notes(480).has(note("A4"))
  expect not Piece.evensong.chord_at(599).notes().has(note("A4"))
}

test "a piece has a full round of chords with the same parts" {
  piece = built_in[each(0..3)]
  expect piece.chords().size == 8
  expect piece.chords().all(chord => chord.parts.size == piece.chord_at(0).parts.size)
}

test "everyone can reach some note, and every note can be handed over" {
  piece = built_in[each(0..3)]
  for chord in piece.chords() {
    expect Member.all.all(member => chord.notes().any(pitch => member.can_reach(pitch)))
    expect chord.notes().all(pitch => Member.all.count(member => member.can_reach(pitch)) >= 2)
  }
}

test "open notes are at least a tone apart, which leaves room to drop on each" {
  piece = built_in[each(0..3)]
  for tick in chord_ticks - 1..piece.round_ticks() by chord_ticks {
    notes = piece.open_notes(tick).sorted()
    for index in 1..notes.size { expect notes[index] - notes[index - 1] >= 2 }
  }
}

test "a round is once through the ring, however short" {
  piece = own("Amen", amen)
  expect [0, 200, 399, 400, 600].map(tick => piece.chord_at(tick).name)
    == ["D", "G/D", "G/D", "D", "G/D"]
  expect [0, 399, 400, 600, 1200, 1400].map(tick => piece.loudness_at(tick))
    == [:p, :mp, :mp, :mf, :f, :ff]
}

test "a copy of Evensong is seated evenly, and Evensong itself as it always was" {
  copied = own("Evensong", notation.write_chords(evensong_chords))
  expect copied.first_notes() == [41, 41, 48, 48, 57, 57, 57, 65, 65, 65, 72, 72]
  expect Piece.evensong.first_notes() == [41, 48, 48, 48, 57, 57, 57, 65, 65, 65, 72, 72]
}

test "a note that one part hands to another is open only once" {
  expect own("Relay", "C: C3 - E4 p\nC: C3 E4 G4 p").open_notes(199) == [48, 64]
}

test "a piece with no fff never gets louder than ff" {
  piece = own("Rumble", thunder.replace("fff", "ff").replace("mf", "ff"))
  expect piece.loudness_at(200 * each(0..360)).word == "very loud"
}

test "a chord that's written fff is so in every round, and the others stop at ff" {
  piece = own("Thunder", thunder)
  expect List.filled_by(8, index => piece.loudness_at(200 * index))
    == [:fff, :mf, :fff, :f, :fff, :ff, :fff, :ff]
  expect [71_600, 71_799, 71_800].map(tick => piece.loudness_at(tick)) == [:fff, :fff, :ff]
}
