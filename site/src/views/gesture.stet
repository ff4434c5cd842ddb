// What one finger or mouse does to a singer, from the press until it's let go. This file alone
// tells a click from a drag. The singer goes on singing their own note meanwhile.
import ../rules/choir { Choir, Cue }
import ../rules/members { Member }
import ../rules/pitch { Pitch }
import ./layout { semitones_in }

// A press has to move further than this to lift its singer.
const lifting_pixels = 4.0

// A hurried click slips a little, and is still meant as a breath. `is_click` has the rule.
const slip_pixels = 10.0
const slip_semitones = 0.8
const sideways_slip_pixels = 40.0

// A place in the window, in pixels.
pub data Point { x: F64, y: F64 }

// `lifted_from` is the note that the singer had as they were lifted, and `semitones` is how far
// above it they are now. `furthest` is up or down and `widest` to the side, both from `start`.
pub type Gesture {
  pub readonly pointer: Int,
  member: Member,
  start: Point,
  lifted_from: Pitch? = none,
  semitones: F64 = 0.0,
  pub readonly furthest_pixels: F64 = 0.0,
  furthest_semitones: F64 = 0.0,
  widest_pixels: F64 = 0.0,
  has_moved_marker: Bool = false,
}

pub fn Gesture.new(pointer: Int, member: Member, start: Point) -> Gesture {
  Gesture { pointer, member, start }
}

pub fn Gesture.has_lifted(self) -> Bool { @lifted_from is not none }

pub fn Gesture.move_to(edit self, point: Point, choir: Choir, stage_height: F64) {
  (right, up) = (point.x - @start.x, @start.y - point.y)
  if right.hypot(up) > lifting_pixels and not @has_lifted() { @lifted_from = @own_note(choir) }
  if not @has_lifted() { return }

  @semitones = semitones_in(up, stage_height)
  @furthest_pixels = max(@furthest_pixels, up.abs())
  @furthest_semitones = max(@furthest_semitones, @semitones.abs())
  @widest_pixels = max(@widest_pixels, right.abs())

  // The marker leaves their own string for a nearer one once the hand has gone beyond a slip.
  if @furthest_pixels > slip_pixels and not @is_home(choir) { @has_moved_marker = true }
}

// Goes back to how it was when it was pressed, so that the next move lifts the singer afresh.
pub fn Gesture.put_down(edit self) { self = Gesture(@pointer, @member, @start) }

pub fn Gesture.is_click(self, choir: Choir) -> Bool {
  if @widest_pixels > sideways_slip_pixels { return false }
  stayed_near = @furthest_semitones <= slip_semitones

  // On a short stage, a slip of a few pixels can reach the next string. It's a drag if it ends
  // there.
  if @furthest_pixels <= slip_pixels { return stayed_near or @is_home(choir) }

  // A longer slide is a click only if the marker has never left their own string.
  stayed_near and @is_home(choir) and not @has_moved_marker
}

// The string that the marker lies on.
pub fn Gesture.target(self, choir: Choir) -> Pitch {
  if @is_click(choir) { @own_note(choir) } else { @nearest_string(choir) }
}

// What it would mean to let go now.
pub fn Gesture.cue(self, choir: Choir) -> Cue {
  // A breath leaves the marker on their own string, and any other drop takes them to it.
  claim result == :cross(@member, @target(choir))
    or (result == :breathe(@member) and @target(choir) == choir.singer(@member).pitch)
  claim if @widest_pixels > 40.0 { result is not :breathe(_) }

  if @is_click(choir) { :breathe(@member) } else { :cross(@member, @target(choir)) }
}

// The pitch that the singer is held at, which may be between notes or out of their range.
pub fn Gesture.aim(self, choir: Choir) -> F64 {
  F64(@lifted_from else @own_note(choir)) + @semitones
}

fn Gesture.own_note(self, choir: Choir) -> Pitch { choir.singer(@member).pitch }

fn Gesture.nearest_string(self, choir: Choir) -> Pitch {
  aim = @aim(choir)
  choir.piece.open_notes(choir.tick).min_by(pitch => (F64(pitch) - aim).abs()) else @own_note(choir)
}

// Whether the singer is nearer to their own string than to any other.
fn Gesture.is_home(self, choir: Choir) -> Bool { @nearest_string(choir) == @own_note(choir) }
