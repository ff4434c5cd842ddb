// The pieces that someone has saved, each with its best.
import json { Json }
import ./pieces { Piece }
import ./score { Score }

pub const most_pieces = 12

// `text` is a Score's, and `best` is the longest that it has been kept unbroken, in ticks.
data Entry { text: Text, best: Size = 0 }
Entry is Json

pub type Shelf { entries: Map<Int, Entry> = Map(), next_id: Int = 1 }
  // An id is never used again, so a piece can't be mistaken for one that was deleted.
  claim every id, _ in @entries { id < @next_id }

pub Shelf is Json

pub data SavedPiece { key id: Int, score: Score, best: Size }

pub fn SavedPiece.piece(self) -> Piece { :own(Frozen.of(@score)) }

pub fn Shelf.new() -> Shelf { Shelf {} }

// An entry that breaks a rule, as one that was altered by hand may, is passed over.
pub fn Shelf.get(self, id: Int) -> SavedPiece? {
  entry = try @entries.get(id)
  SavedPiece { id, score: try score.read(entry.text), best: entry.best }
}

pub fn Shelf.pieces(self) -> List<SavedPiece> { @entries.keys().filter_map(id => @get(id)) }

pub fn Shelf.is_full(self) -> Bool { @pieces().size >= most_pieces }

spec fn Shelf.keeps_all_but(self, changed: Int?, before: Shelf) -> Bool {
  every id: Int {
    some(id) == changed or @entries.get(id) == before.entries.get(id)
  }
}

// Gives the piece's id, or none if there's no room for it.
pub fn Shelf.add(edit self, piece: Score) -> Int? {
  claim (result is none) == (old self).is_full()
  claim @keeps_all_but(result, old self)
  claim if result is some(id) {
    not (old @entries).has(id) and @get(id) == some(SavedPiece { id, score: piece, best: 0 })
  }

  if @is_full() { return none }
  @entries[@next_id] = Entry { text: piece.text }
  @next_id += 1
  @next_id - 1
}

// Returns false if the piece has been deleted.
pub fn Shelf.replace(edit self, id: Int, piece: Score) -> Bool {
  claim result == ((old self).get(id) is not none)
  claim @keeps_all_but(if result { some(id) } else { none }, old self)

  // A best survives just those edits that leave the music alone.
  claim if (old self).get(id) is some(was) {
    @get(id) == some(SavedPiece {
      id,
      score: piece,
      best: if was.score.sounds_like(piece) { was.best } else { 0 },
    })
  }

  before = @get(id) else return false
  best = if before.score.sounds_like(piece) { before.best } else { 0 }
  @entries[id] = Entry { text: piece.text, best }
  true
}

pub fn Shelf.remove(edit self, id: Int) {
  claim @get(id) is none and @keeps_all_but(id, old self)

  @entries.retain((other, _) => other != id)
}

// Returns true if this beats the piece's best. Another tab may have edited it since it was `sung`.
pub fn Shelf.offer(edit self, id: Int, sung: Score, ticks: Size) -> Bool {
  claim result
    == ((old self).get(id) is some(was) and was.score.sounds_like(sung) and ticks > was.best)
  claim @keeps_all_but(if result { some(id) } else { none }, old self)
  claim if result and (old self).get(id) is some(was) {
    @get(id) == some(SavedPiece { ..was, best: ticks })
  }

  saved = @get(id) else return false
  if ticks <= saved.best or not saved.score.sounds_like(sung) { return false }
  @entries[id].best = ticks
  true
}
