// Whether the twelve can sing some notes, and who should begin on which.
import ./members { Member }
import ./pitch { Pitch }

pub type Obstacle =
  | out_of_reach(Pitch)
  | no_note_for(List<Member>)
  | too_few_singers(notes: List<Pitch>)

pub spec fn ascend(notes: [Pitch]) -> Bool {
  every later in 0..notes.size {
    every earlier in 0..later { notes[earlier] < notes[later] }
  }
}

// `seats` runs from Abe to Lucia. Each has a note in their range, and no note is left over.
pub spec fn is_seating(seats: [Pitch], notes: [Pitch]) -> Bool {
  seats.size == 12
    and (every seat, pitch in seats { notes.has(pitch) and Member.all[seat].can_reach(pitch) })
    and every note in notes { seats.has(note) }
}

pub spec fn is_singable(notes: [Pitch]) -> Bool {
  any seats: List<Pitch> { is_seating(seats, notes) }
}

// Both ends of the singers' ranges rise from Abe to Lucia. So nothing is lost by going up the
// choir, and giving the lowest note that's left to the first who can reach it.
pub fn find_seating(notes: [Pitch]) -> List<Pitch> fails Obstacle {
  proved require ascend(notes)
  claim if succeeds { is_seating(result, notes) }
  claim succeeds == is_singable(notes)

  if notes.first_where(note => not Member.all.any(member => member.can_reach(note))) is some(note) {
    fail :out_of_reach(note)
  }

  idle = Member.all.filter(member => not notes.any(note => member.can_reach(note)))
  if not idle.is_empty() { fail :no_note_for(idle) }

  // The notes from `crowd` up to `next` have taken every singer so far who could reach them.
  var seats = List<Pitch>(), crowd = 0, next = 0
  for seat, member in Member.all {
    invariant seats.size == seat and 0 <= crowd <= next <= notes.size and next - crowd <= seat
    invariant crowd == notes.size
      or every at in 0..seat - (next - crowd) { Member.all[at].highest < notes[crowd] }

    if next < notes.size and notes[next] < member.lowest { break }
    if next < notes.size and notes[next] <= member.highest {
      seats.push(notes[next])
      next += 1
    } else {
      seats.push(notes.first_where(note => member.can_reach(note)) else panic("nobody is idle"))
      crowd = next
    }
  }

  if next == notes.size { return seats }
  proof crowded_notes_are_unsingable(notes, crowd, next, seats.size - (next - crowd))
  fail :too_few_singers(notes[crowd..=next])
}

// Only the singers from `first` on can reach the notes from `low` to `high`, and they're one short.
proof fn crowded_notes_are_unsingable(notes: [Pitch], low: Int, high: Int, first: Int) {
  spec end = first + high - low

  require ascend(notes), 0 <= low <= high < notes.size, 0 <= first, end <= 12
  require every seat in 0..first { Member.all[seat].highest < notes[low] }
  require every seat in end..12 { notes[high] < Member.all[seat].lowest }

  claim not is_singable(notes)

  prove every seats: List<Pitch> { not is_seating(seats, notes) } by {
    if is_seating(seats, notes) {
      each_note_takes_a_singer(notes[low..=high], seats[first..end])
    }
  }
}

proof fn each_note_takes_a_singer(notes: [Pitch], seats: [Pitch]) {
  require ascend(notes), every note in notes { seats.has(note) }
  claim notes.size <= seats.size

  if notes.last() is some(top) and seats.find(top) is some(seat) {
    each_note_takes_a_singer(notes[..notes.size - 1], seats.without(seat))
  }
}

// In a tie, Abe takes the lowest note that he can, then Boris, and so on.
pub fn evenest_seating(notes: [Pitch]) -> List<Pitch> {
  proved require ascend(notes)
  proved require is_singable(notes)
  claim is_seating(result, notes)

  var best = find_seating(notes) catch _ { panic("the notes can be sung") }
  for seats in rising_seatings(notes) {
    if makes_whole(seats, notes) and (unevenness(seats), seats) < (unevenness(best), best) {
      best = seats
    }
  }

  best
}

// Two singers who are out of order can always swap, which is as even and wins the tie. So each need
// only try their lower neighbor's note and the one above it.
fn rising_seatings(notes: [Pitch]) -> List<List<Pitch>> {
  var found: List<List<Pitch>> = [[]]
  for member in Member.all {
    found = found.flat_map(seats => {
      lowest = seats.last() else 0
      upward = notes.filter(note => note >= lowest)
      upward[..min(2, upward.size)]
        .filter(note => member.can_reach(note))
        .map(note => seats + [note])
    })
  }

  found
}

fn makes_whole(seats: [Pitch], notes: [Pitch]) -> Bool {
  claim result == is_seating(seats, notes)

  seats.size == Member.all.size
    and notes.all(note => seats.has(note))
    and Member.all.all(member => {
      notes.has(seats[Int(member)]) and member.can_reach(seats[Int(member)])
    })
}

// The sum of the squares of the numbers on each note, since each singer adds their own note's
// number.
fn unevenness(seats: [Pitch]) -> Int { seats.sum(pitch => seats.count(other => other == pitch)) }
