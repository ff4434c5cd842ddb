// A singer who's being dragged. They go on singing their own note until they're let go.
import ../rules/choir { Choir, Cue }
import ../rules/members { Member }
import ../rules/pitch { Pitch }
import ./layout { semitones_in }

// A hand slips by this many pixels, however small the stage is.
const longest_slip = 10.0

// `aim` is the height that they've been pulled to, which may be between notes or out of range.
pub data Grip {
  member: Member,
  from: Pitch,
  aim: F64,
  has_strayed: Bool = false,
  furthest_pixels: F64 = 0.0,
}

pub fn Grip.new(member: Member, from: Pitch) -> Grip { Grip { member, from, aim: F64(from) } }

pub fn Grip.pull(edit self, pixels: F64, stage_height: F64) {
  semitones = semitones_in(pixels, stage_height)
  @furthest_pixels = max(@furthest_pixels, pixels.abs())
  @aim = F64(@from) + semitones
  if semitones.abs() > 0.8 { @has_strayed = true }
}

pub fn Grip.target(self, choir: Choir) -> Pitch {
  choir.piece.open_notes(choir.tick).min_by(pitch => (F64(pitch) - @aim).abs()) else @from
}

// A hurried click often slides a little, and is still meant as a breath. On a short stage the next
// string may be within a slip, and reaching it then counts as a drag.
pub fn Grip.cue(self, choir: Choir) -> Cue {
  // A breath leaves the marker on their own string, and any other drop takes them to it.
  claim result == :cross(@member, @target(choir))
    or (result == :breathe(@member) and @target(choir) == choir.singer(@member).pitch)

  target = @target(choir)
  is_slip = @furthest_pixels <= longest_slip and target == choir.singer(@member).pitch
  if @has_strayed and not is_slip { :cross(@member, target) } else { :breathe(@member) }
}

// Where to draw them, which is never off their rail.
pub fn Grip.height(self) -> F64 { @aim.clamp(F64(@member.lowest), F64(@member.highest)) }

pub fn Grip.caption(self, choir: Choir) -> Str {
  target = @target(choir)
  if target > @member.highest { return "Too high" }
  if target < @member.lowest { return "Too low" }
  @member.title
}
