// Where things go on the stage. Pitch runs up it, and each member has a column.
import ../rules/members { Member }
import ../rules/pitch { Pitch }

const top_pitch = Member.lucia.highest
const semitones = F64(top_pitch - Member.abe.lowest)

// How far down a pitch is drawn, as a percentage.
pub fn depth(pitch: Pitch) -> F64 { exact_depth(F64(pitch)) }

pub fn exact_depth(pitch: F64) -> F64 { ((F64(top_pitch) - pitch) * 100.0 / semitones).round_to(2) }

// How many semitones a distance spans, on a stage of this height.
pub fn semitones_in(distance: F64, height: F64) -> F64 { distance / height * semitones }

// Where to put labels that belong at these depths, so that each is `gap` from the others. Those
// that are too close give way equally, and none leaves the stage.
pub fn spread(depths: [F64], gap: F64) -> List<F64> {
  order = List.filled_by(depths.size, index => index).sorted_by(index => depths[index])
  var (down, up) = (order.map(index => depths[index]), order.map(index => depths[index]))
  for rank in 1..order.size { down[rank] = max(down[rank], down[rank - 1] + gap) }
  for rank in reverse 1..order.size { up[rank - 1] = min(up[rank - 1], up[rank] - gap) }

  var places = List.filled(depths.size, 0.0)
  for rank, index in order {
    (highest, lowest) = (gap * F64(rank), 100.0 - gap * F64(order.size - 1 - rank))
    places[index] = max(highest, min((down[rank] + up[rank]) / 2.0, lowest))
  }

  places
}

expect spread([80.0, 52.0, 50.0, 10.0], 6.0) == [80.0, 54.0, 48.0, 10.0]
expect spread([2.0, 0.0, 100.0, 100.0], 6.0) == [6.0, 0.0, 94.0, 100.0]
expect depth(81) == 0.0 and depth(40) == 100.0 and depth(60) == 51.22
