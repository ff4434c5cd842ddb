// All the fingers and mice that are down on one singer, each with a gesture of its own.
import ../rules/choir { Choir, Cue }
import ../rules/members { Member }
import ./gesture { Gesture, Point }

pub type Hands { gestures: List<Gesture> = [] }

pub fn Hands.new() -> Hands { Hands {} }

pub fn Hands.has(self, pointer: Int) -> Bool { @gestures.any(held => held.pointer == pointer) }

// The gestures that have lifted the singer. Each has a marker.
pub fn Hands.lifting(self) -> List<Gesture> { @gestures.filter(held => held.has_lifted()) }

// The singer is drawn with whichever hand has pulled them furthest.
pub fn Hands.carrier(self) -> Gesture? { @lifting().max_by(held => held.furthest_pixels) }

pub fn Hands.press(edit self, pointer: Int, member: Member, point: Point) {
  @cancel(pointer)
  @gestures.push(Gesture(pointer, member, point))
}

// Returns true if this is the move that lifts the singer.
pub fn Hands.move(edit self, pointer: Int, to: Point, choir: Choir, stage_height: F64) -> Bool {
  edit moved = @gestures[@gestures.find_where(held => held.pointer == pointer) else return false]
  had_lifted = moved.has_lifted()
  moved.move_to(to, choir, stage_height)
  moved.has_lifted() and not had_lifted
}

// Gives what the gesture meant, or none if it was canceled.
pub fn Hands.let_go(edit self, pointer: Int, choir: Choir) -> Cue? {
  cue = (try @gestures.first_where(held => held.pointer == pointer)).cue(choir)
  @cancel(pointer)

  // This cue may move the singer. Another finger's slip would then be far from their new note, and
  // would count as a drag back to the old one.
  for edit other in @gestures {
    if other.is_click(choir) { other.put_down() }
  }

  cue
}

pub fn Hands.cancel(edit self, pointer: Int) { @gestures.retain(held => held.pointer != pointer) }

pub fn Hands.cancel_all(edit self) { @gestures.clear() }
