// The longest that the player has kept each piece unbroken, which is saved in the browser.
import storage
import ./rules/pieces { Piece }

live saved = storage.slot("longest", Map<Text, u32>())

pub fn longest(piece: Piece) -> Int { @saved.value.get(piece.name) else 0 }

// Returns true if this beats their best.
pub fn offer(piece: Piece, ticks: Int) -> Bool {
  @saved.change(bests => {
    is_better = ticks > (bests.get(piece.name) else 0)
    if is_better { bests[piece.name] = u32(ticks) }
    is_better
  })
}
