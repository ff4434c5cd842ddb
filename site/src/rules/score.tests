import ./pieces { built_in }
import ./samples { amen, written }

// It's refused just when it has a fault to show, both as it's typed and as it's saved or linked.
fn faults(title: Str, chords: Str) -> List<Text> {
  draft = Draft(title, chords)
  found = [draft.title_fault(), draft.length_fault()].filter_map(fault => fault)
    + draft.lines.filter_map(line => line.fault.map(fault => "{line.number}: {fault}"))
  expect (from_draft(draft) is not none) == found.is_empty()
  expect (read("{title}\n{chords}") is not none) == found.is_empty()
  found
}

test "blank lines and spare spaces don't count" {
  spaced = "\n D :  D3 A3  F♯4 D5 p \r\n \t\nG/D:D3 B3 G4 D5 mp\n"
  expect from_draft(Draft("  So   be it ", spaced))?.text
    == "So be it\nD: D3 A3 F♯4 D5 p\nG/D: D3 B3 G4 D5 mp"
  expect read(" Amen \n{spaced}")?.is_identical(written("Amen", amen)) == some(true)
}

test "every bad line is listed, by its place in the text" {
  expect faults("Amen", "D: D3 H3 F#4 D5 p\n\nG/D: D3 B3 G4 D5") == [
    "1: “H3” isn't a note, such as C4, F#2 or Bb3.",
    "3: It ends with “D5”, and not with a loudness: p, mp, mf, f, ff or fff.",
  ]
}

test "a title has 1 to 40 characters" {
  expect faults(each("", " \u{a0}"), amen) == ["It needs a title."]
  expect faults(each("A", "{"♯".repeat(40)} "), amen) == []
  expect faults("♯".repeat(41), amen) == ["A title has up to 40 characters, and this has 41."]
}

test "a piece has 2 to 16 chords" {
  count = each(0, 1, 2, 16, 17)
  expect faults("Drone", "D: D3 F#4 p\n\n".repeat(count))
    == if count is 2 | 16 { [] } else { ["A piece has 2 to 16 chords, and this has {count}."] }
}

test "the line with an unusual number of parts is the one at fault, and in a tie the later" {
  expect faults("Amen", "D: D3 F#4 p\n{amen}") == ["1: “D” has 2 parts, but line 2 has 4."]
  expect faults("Amen", "D: D3 F#4 p\nG: D3 - G4 p") == ["2: “G” has 3 parts, but line 1 has 2."]
}

test "a copy of each of the three pieces is accepted" {
  piece = built_in[each(0..3)]
  expect from_draft(Draft(piece.title(), write_chords(piece.chords())))?.chords == piece.chords()
}

test "only a title, a name or a spelling can change, and leave a piece sounding the same" {
  (before, after, is_alike) = each(
    ("G/D", "G", true),
    ("F#4", "Gb4", true),
    ("F#4", "F4", false),
    ("B3", "-", false),
    ("mp", "mf", false),
    ("mp", "fff", false),
    ("D5 p", "D5 p\nD: D3 A3 F#4 D5 p", false),
  )
  (original, edited) = (written("Amen", amen), written("Amen", amen.replace(before, after)))
  expect edited.sounds_like(original) == is_alike and not edited.is_identical(original)
  retitled = written("So be it", amen)
  expect retitled.sounds_like(original) and not retitled.is_identical(original)
}

test "no text makes the reader panic" (title: Text, line: Text) {
  _ = from_draft(Draft(title, "{amen}\n{line}\nX: {line} p"))
}
