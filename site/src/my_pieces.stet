// The player's own pieces, which are saved in the browser.
import storage
import ./rules/score { Score }
import ./rules/shelf { SavedPiece, Shelf }

live shelf = storage.slot("pieces", Shelf())

pub live all = @shelf.value.pieces()

pub fn get(id: Int?) -> SavedPiece? { @all.first_where(saved => some(saved.id) == id) }

// Returns true if this beats that piece's best.
pub fn offer(id: Int, sung: Score, ticks: Size) -> Bool {
  @shelf.change(it => it.offer(id, sung, ticks))
}

pub fn remove(id: Int) { @shelf.change(it => it.remove(id)) }
