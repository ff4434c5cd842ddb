import ./notation { read_chord }

test "each part leads to its own next note, and one that was resting enters" {
  (first, second) = (read_chord("C: C3 - E4 G4 p"), read_chord("F/C: C3 A3 F4 - p"))
  expect first.notes() == [48, 64, 67]
  expect first.notes().map(pitch => first.lead(pitch, second)) == [48, 65, 67]
  expect first.entering(second) == [57]
}

test "a chord spells its notes as they were written" {
  chord = read_chord("D: D3 Bb3 F#4 G♭5 p")
  expect chord.notes().map(pitch => chord.spell(pitch)) == ["D3", "B♭3", "F♯4", "G♭5"]
}
