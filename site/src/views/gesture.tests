import ../rules/pitch { note }
import ../rules/samples { major_seventh, own }

// Pulls Emil from B3 through points that are so many pixels right and up. C4 is a semitone above.
fn drop(pixels_a_semitone: F64, path: [(F64, F64)]) -> Cue {
  choir = Choir(own("One chord", major_seventh.repeat(2)))
  var held = Gesture(1, :emil, Point { x: 0.0, y: 0.0 })
  for (right, up) in path {
    held.move_to(Point { x: right, y: -up }, choir, 41.0 * pixels_a_semitone)
  }

  held.cue(choir)
}

test "a click may slide ten pixels toward the next string, and forty to the side" {
  side = each(1.0, -1.0)
  expect drop(19.0, [(40.0 * side, 10.0)]) == :breathe(:emil)
  expect drop(19.0, [(0.0, 10.5)]) == :cross(:emil, note("C4"))
  expect drop(19.0, [(40.5 * side, 0.0)]) == :cross(:emil, note("B3"))
  expect drop(19.0, [(120.0 * side, 14.0)]) == :cross(:emil, note("C4"))
}

test "a drag that has moved the marker or gone to the side is still a drag when it comes back" {
  expect drop(19.0, [each((0.0, 14.0), (41.0, 0.0)), (0.0, 0.0)]) == :cross(:emil, note("B3"))
}

test "on a short stage, a slip is a drag only if it ends at the next string" {
  expect drop(6.0, [(0.0, 4.5)]) == :breathe(:emil)
  expect drop(6.0, [(0.0, 5.0)]) == :cross(:emil, note("C4"))
  expect drop(6.0, [(0.0, 5.0), (0.0, 1.0)]) == :breathe(:emil)
  expect drop(6.0, [(0.0, -10.0)]) == :breathe(:emil)
}
