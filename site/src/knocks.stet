// The knocks that have come due since the page opened. The count has a file of its own, so that
// `add` is the only way to change it, and a claim in app.stet can say who may.

pub var count = 0

pub fn add() { @count += 1 }
