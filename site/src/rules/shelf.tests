import ./samples { amen, written }

fn Shelf.summary(self) -> List<Text> {
  @pieces().map(saved => "{saved.id} {saved.score.title} {saved.best}")
}

test "a thirteenth piece is refused until one is deleted, and the rest keep their order" {
  var shelf = Shelf()
  for number in 1..=12 {
    expect shelf.add(written("Op. {number}", amen)) == some(number)
  }

  expect shelf.add(written("Op. 13", amen)) is none and shelf.replace(12, written("Last", amen))
  shelf.remove(1)
  expect shelf.add(written("Op. 13", amen)) == some(13)
  expect shelf.pieces().map(saved => saved.id) == List.filled_by(12, index => index + 2)
}

test "a best is its own piece's, and lasts until the music is edited" {
  var shelf = Shelf()
  for title in ["Amen", "Amen"] { _ = shelf.add(written(title, amen)) }
  expect shelf.offer(1, written("Amen", amen), 90) and not shelf.offer(1, written("Amen", amen), 90)
  expect shelf.replace(1, written("So be it", amen.replace("F#4", "Gb4")))
  expect shelf.summary() == ["1 So be it 90", "2 Amen 0"]
  expect shelf.replace(1, written("So be it", amen.replace("mp", "mf")))
  expect not shelf.offer(1, written("Amen", amen), 100)
  expect shelf.summary() == ["1 So be it 0", "2 Amen 0"]
}

test "a saved piece that can't be sung is passed over, and the others are kept" {
  var shelf = Shelf()
  for chords in [amen.replace("A3", "G3"), amen] { _ = shelf.add(written("Amen", chords)) }
  altered = json.decode<Shelf>(json.encode(shelf).replace("D3 G3", "D2 G3"))
  expect altered.summary() == ["2 Amen 0"]
}
