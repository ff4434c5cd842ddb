import ./pieces { built_in }

fn verdict(line: Str) -> Text {
  chord = read_chord(line) catch fault { return fault.reason }
  write_chord(chord)
}

test verdict {
  "Fmaj7: F2 C3 A3 E4 - C5 p"                      => "Fmaj7: F2 C3 A3 E4 - C5 p"
  "  Gm13(no   b13) :G2\tBb3\u{a0}– B#3  F#4 ff\r" => "Gm13(no b13): G2 B♭3 - B♯3 F♯4 ff"
  "♭♭♭♭♭♭♭♭♭♭♭♭: C3 E4 mp"                         => "♭♭♭♭♭♭♭♭♭♭♭♭: C3 E4 mp"
  "X: E2 F2 F#2 C4 G5 A5 p"                        => "X: E2 F2 F♯2 C4 G5 A5 p"
  "G: G2 G3 D4 B4 fff"                             => "G: G2 G3 D4 B4 fff"
  "X: - - - - C3 - - - E4 - f"                     => "X: - - - - C3 - - - E4 - f"
}

test verdict {
  "X: E2 F2 F#2 G2 E4 p" => "E2, F2, F♯2 and G2 each need a singer, and only Abe, Boris and Caleb can reach them."
  "X: C3 E4 G#5 A5 p"    => "G♯5 and A5 each need a singer, and only Lucia can reach them."
  "X: D2 A3 F4 p"        => "Nobody can reach D2."
  "X: C4 E4 G4 p"        => "Abe and Boris can't reach any note."
  "X: C3 E4 Fb4 p"       => "F♭4 isn't above E4."
  "X: E4 - C3 p"         => "C3 isn't above E4."
}

test verdict {
  "D: D3 H3 F#4 D5 p"             => "“H3” isn't a note, such as C4, F#2 or Bb3."
  "G/D: D3 B3 G4 D5"              => "It ends with “D5”, and not with a loudness: p, mp, mf, f, ff or fff."
  "D3 A3 F#4 p"                   => "“D3 A3 F#4 p” has no colon after its name."
  " : D3 F#4 p"                   => "It has no name before its colon."
  "D:7: D3 F#4 p"                 => "The name “D:7” has a colon in it."
  "Thirteen long: D3 F#4 p"       => "The name “Thirteen long” has more than 12 characters."
  "D:"                            => "“D” has no notes and no loudness."
  "D: D4 p"                       => "A chord has 2 to 10 parts, and “D” has 1."
  "D: D3 F#4 - - - - - - - - - p" => "A chord has 2 to 10 parts, and “D” has 11."
}

test "a chord of rests has no note for anyone" {
  expect verdict("X: - - p").ends_with("June, Kira and Lucia can't reach any note.")
}

test "each chord of the three pieces reads back as it's written" {
  piece = built_in[each(0..3)]
  expect write_chords(piece.chords()).lines().map(line => read_chord(line)) == piece.chords()
}

test "whatever is accepted reads back the same" (name: Text, word: Text) {
  chord = read_chord("{name}: C3 {word} E4 p") catch _ {
    read_chord("{name}: C3 E4 p") catch _ { return }
  }

  expect read_chord(write_chord(chord)) == chord
}
