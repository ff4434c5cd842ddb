// The longest that the player has kept each of the three pieces unbroken, which is saved in the
// browser.
import json { Json }
import storage
import ./rules/pieces { Piece }

// Each is in ticks, under its piece's name.
data Bests { longest: Map<Text, u32> = Map() }
Bests is Json

live saved = storage.slot("bests", Bests {})

pub fn longest(piece: Piece) -> Int { @saved.value.longest.get(piece.name) else 0 }

// Returns true if this beats their best.
pub fn offer(piece: Piece, ticks: Int) -> Bool {
  @saved.change(bests => {
    is_better = ticks > (bests.longest.get(piece.name) else 0)
    if is_better { bests.longest[piece.name] = u32(ticks) }
    is_better
  })
}
