// Where things go on the stage. Pitch runs up it, and each member has a column.
import ../rules/members { Member }
import ../rules/pitch { Pitch }

const top_pitch = Member.lucia.highest
const semitones = F64(top_pitch - Member.abe.lowest)

// How far down a pitch is drawn, as a percentage.
pub fn depth(pitch: Pitch) -> F64 { exact_depth(F64(pitch)) }

pub fn exact_depth(pitch: F64) -> F64 { ((F64(top_pitch) - pitch) * 100.0 / semitones).round_to(2) }

// How many semitones a distance spans, on a stage of this height.
pub fn semitones_in(distance: F64, height: F64) -> F64 { distance / height * semitones }

expect depth(81) == 0.0 and depth(40) == 100.0 and depth(60) == 51.22
