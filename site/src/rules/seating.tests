import ./pitch { note }

fn pitches(names: Str) -> List<Pitch> { names.split(' ').list().map(name => note(name)) }

test "the choir is seated as evenly as its ranges allow, with the lowest notes winning a tie" {
  (notes, seats) = each(
    ("D3 A3 F#4 D5", "D3 D3 D3 A3 A3 A3 F#4 F#4 F#4 D5 D5 D5"),
    ("E2 F2 F#2 C4 G5 A5", "E2 F2 F#2 C4 C4 C4 C4 C4 C4 C4 G5 A5"),
    ("F2 C3 A3 F4 C5", "F2 F2 C3 C3 A3 A3 A3 F4 F4 F4 C5 C5"),
    ("G2 D3 A3 Bb3 D4 E4 F4 A4 C5 D5", "G2 G2 D3 D3 A3 Bb3 D4 E4 F4 A4 C5 D5"),
  )
  expect evenest_seating(pitches(notes)) == pitches(seats)
}

test "notes that can't be sung say what's in the way" {
  expect find_seating(pitches("E2 F2 F#2 G2 E4")) fails :too_few_singers([40, 41, 42, 43])
  expect find_seating(pitches("C3 E4 G#5 A5")) fails :too_few_singers([80, 81])
  expect find_seating(pitches("D2 A3 F4")) fails :out_of_reach(38)
  expect find_seating(pitches("C4 E4 G4")) fails :no_note_for([:abe, :boris])
}

// The most even seating, found slowly. Everyone tries every note, and of the seatings that put the
// same numbers on each note, the one that would win a tie is kept.
fn slow_seating(notes: [Pitch]) -> List<Pitch>? {
  var by_numbers = Map<List<Int>, List<Pitch>>()
  by_numbers[List.filled(notes.size, 0)] = []
  for member in Member.all {
    var longer = Map<List<Int>, List<Pitch>>()
    for numbers, seats in by_numbers {
      for index, pitch in notes {
        if pitch < member.lowest or pitch > member.highest { continue }
        var more = copy numbers
        more[index] += 1
        tried = seats + [pitch]
        if longer.get(more) is some(kept) and kept < tried { continue }
        longer[more] = tried
      }
    }

    by_numbers = longer
  }

  whole = by_numbers.keys().filter(numbers => not numbers.has(0))
  best = try whole.min_by(numbers => (numbers.sum(n => n * n), by_numbers[numbers]))
  by_numbers[best]
}

type NearReach = Int where 39 <= it <= 82

fn expect_slow_answer(drawn: [Pitch]) {
  notes = Set.of(drawn).map(pitch => pitch).sorted()
  expected = slow_seating(notes)
  _ = find_seating(notes) catch _ {
    expect expected is none
    return
  }

  expect some(evenest_seating(notes)) == expected
}

test "a chord is refused or seated just as trying every way would" (
  drawn: [NearReach; 8],
  size: u8,
) {
  set_time_limit(120s)
  expect_slow_answer(drawn[..size % 9].map(pitch => Pitch(pitch)))
}

// The ends of the range are where singers run short.
test "so is every chord with a cluster at the bottom or the top" {
  set_time_limit(120s)
  (cluster, rest) = each(("E2 F2 F#2 G2 B2 C3 C#3", "D4"), ("D5 E5 F5 F#5 G5 G#5 A5", "G3"))
  for chosen in 0..128 {
    notes = pitches(cluster)
    expect_slow_answer(
      pitches(rest) + notes.filter(pitch => (chosen >> (notes.find(pitch) else 0)) & 1 == 1)
    )
  }
}
