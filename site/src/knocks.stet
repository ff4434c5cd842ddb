// The knocks that have come due since the page opened, each as a hole opens. The count has a file
// of its own, so that there's only one way to change it, and a claim in app.stet can say who may.
import ./rules/holes { Hole }
import ./rules/recording { Recording }

pub var count = 0

pub fn add_if_hole_opens(performance: Recording, tick: Int) {
  if performance.opens_hole_at(tick) { @count += 1 }
}

// A replay owes one knock as it reaches a tick at which listed holes open, however many they are.
pub spec fn owed_by_replay(is_playing: Bool, holes: [Hole], tick: Int) -> Int {
  if is_playing and any hole in holes { hole.from == tick } { 1 } else { 0 }
}
