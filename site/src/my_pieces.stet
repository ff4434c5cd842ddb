// The player's own pieces, which are saved in the browser.
import storage
import ./rules/pieces { Piece }
import ./rules/score { Score }
import ./rules/shelf { SavedPiece, Shelf, most_pieces }

pub const no_room =
  "You have {most_pieces} pieces saved, which is the most. Delete one to make room."

live shelf = storage.slot("pieces", Shelf())

pub live all = @shelf.value.pieces()
pub live is_full = @shelf.value.is_full()
pub live has_failed = @shelf.has_failed

pub fn get(id: Int?) -> SavedPiece? { @all.first_where(saved => some(saved.id) == id) }

// The ids of the saved pieces that are identical to this one.
pub fn copies_of(piece: Piece) -> List<Int> {
  :own(score) = piece else return []
  @all.filter(saved => saved.score.is_identical(score.value)).map(saved => saved.id)
}

// Gives the piece's id, or none if there's no room. If another tab has deleted the one that it was
// to replace, it's saved as a new one.
pub fn save(piece: Score, replacing: Int? = none) -> Int? {
  @shelf.change(it => {
    if replacing is some(id) and it.replace(id, piece) { replacing } else { it.add(piece) }
  })
}

// Returns true if this beats that piece's best.
pub fn offer(id: Int, sung: Score, ticks: Size) -> Bool {
  @shelf.change(it => it.offer(id, sung, ticks))
}

pub fn remove(id: Int) { @shelf.change(it => it.remove(id)) }
