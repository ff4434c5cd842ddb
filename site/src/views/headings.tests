import ../rules/samples { amen, own }

fn titles(length: Int, width: F64) -> Text {
  choose_headings(:evensong, length, width).map(heading => heading.text).join(", ")
}

test titles {
  800, 26.0    => "F, Fmaj7, F6, Gm9"
  801, 26.0    => "F, Fmaj7, F6, Gm9"
  1600, 26.0   => "0:00, 0:20, 0:40, 1:00"
  4800, 26.0   => "Round 1, Round 2, Round 3"
  72_000, 27.0 => "Round 1, Round 10, Round 19, Round 28, Round 37"
  1, 26.0      => "F"
  800, 0.0     => ""
}

test "the rounds are the piece's own" {
  (length, expected) = each((800, "D, G/D, D, G/D"), (1200, "Round 1, Round 2, Round 3"))
  headings = choose_headings(own("Amen", amen), length, 26.0)
  expect headings.map(heading => heading.text).join(", ") == expected
}
