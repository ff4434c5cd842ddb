// The longest that the player has kept each piece unbroken, which is saved in the browser. The
// built-in pieces have theirs here, and the player's own have theirs on the shelf.
import json { Json }
import storage
import ./my_pieces
import ./rules/pieces { Piece }
import ./rules/recording { Recording }

// Each is in ticks, under its piece's name.
data Bests { longest: Map<Text, u32> = Map() }
Bests is Json

live saved = storage.slot("bests", Bests {})

pub fn longest(piece: Piece) -> Int { @saved.value.longest.get(piece.name) else 0 }

// Returns true if this beats their best. A piece of someone's own has one only if it's saved.
pub fn offer(performance: Recording, saved_id: Int?) -> Bool {
  (piece, ticks) = (performance.choir.piece, performance.longest_unbroken)
  :own(score) = piece else return offer_built_in(piece, ticks)
  saved_id is some(id) and my_pieces.offer(id, score.value, ticks)
}

fn offer_built_in(piece: Piece, ticks: Int) -> Bool {
  @saved.change(bests => {
    is_better = ticks > (bests.longest.get(piece.name) else 0)
    if is_better { bests.longest[piece.name] = u32(ticks) }
    is_better
  })
}
