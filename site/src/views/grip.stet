// A singer who's being dragged. They go on singing their own note until they're let go.
import ../rules/choir { Choir, Cue }
import ../rules/members { Member }
import ../rules/pitch { Pitch }
import ./layout { semitones_in }

// A hand slips by this many pixels, however small the stage is.
const longest_slip = 10.0

// A hand that has gone further than this to one side isn't clicking.
const widest_slip = 40.0

// `aim` is the height that they've been pulled to, which may be between notes or out of range.
// `furthest_pixels` is up or down, and `widest_pixels` to the side.
pub data Grip {
  member: Member,
  from: Pitch,
  aim: F64,
  has_strayed: Bool = false,
  furthest_pixels: F64 = 0.0,
  widest_pixels: F64 = 0.0,
}

pub fn Grip.new(member: Member, from: Pitch) -> Grip { Grip { member, from, aim: F64(from) } }

// `right` and `up` are in pixels, from where the press began.
pub fn Grip.pull(edit self, choir: Choir, right: F64, up: F64, stage_height: F64) {
  semitones = semitones_in(up, stage_height)
  @furthest_pixels = max(@furthest_pixels, up.abs())
  @widest_pixels = max(@widest_pixels, right.abs())
  @aim = F64(@from) + semitones
  if semitones.abs() > 0.8 or @target(choir) != choir.singer(@member).pitch { @has_strayed = true }
}

fn Grip.nearest(self, choir: Choir) -> Pitch {
  choir.piece.open_notes(choir.tick).min_by(pitch => (F64(pitch) - @aim).abs()) else @from
}

// A hurried click often slides a little, and is still meant as a breath. On a short stage the next
// string may be within a slip, and reaching it then counts as a drag.
pub fn Grip.is_click(self, choir: Choir) -> Bool {
  if @widest_pixels > widest_slip { return false }
  is_home = @nearest(choir) == choir.singer(@member).pitch
  if @furthest_pixels <= longest_slip {
    is_home or not @has_strayed
  } else {
    is_home and not @has_strayed
  }
}

// The string that the marker lies on.
pub fn Grip.target(self, choir: Choir) -> Pitch {
  if @is_click(choir) { choir.singer(@member).pitch } else { @nearest(choir) }
}

pub fn Grip.cue(self, choir: Choir) -> Cue {
  // A breath leaves the marker on their own string, and any other drop takes them to it.
  claim result == :cross(@member, @target(choir))
    or (result == :breathe(@member) and @target(choir) == choir.singer(@member).pitch)
  claim if @widest_pixels > 40.0 { result is not :breathe(_) }

  if @is_click(choir) { :breathe(@member) } else { :cross(@member, @target(choir)) }
}

// Where to draw them, which is never off their rail.
pub fn Grip.height(self) -> F64 { @aim.clamp(F64(@member.lowest), F64(@member.highest)) }

pub fn Grip.caption(self, choir: Choir) -> Str {
  target = @target(choir)
  if target > @member.highest { return "Too high" }
  if target < @member.lowest { return "Too low" }
  @member.title
}
