// Which of the first screen's cards is chosen. Only the card is kept, and its piece is looked up,
// so the first screen follows any edit. A performance has its own copy of the piece.
import ./my_pieces
import ./rules/pieces { Piece }

pub type Card = built_in(Piece) | saved(id: Int)

const first_card = Card.built_in(:evensong)

pub var card = first_card

pub live saved_id: Int? = if @card is :saved(id) { some(id) } else { none }

// This is none if the chosen piece has been deleted, as another tab may do at any time.
live found: Piece? = match @card {
  :built_in(piece) => some(piece)
  :saved(id) => my_pieces.get(id)?.piece()
}

pub live piece = @found else :evensong
pub live is_deleted = @found is none

pub fn choose(chosen: Card) { @card = chosen }

pub fn choose_first() { @card = first_card }

// Chooses the card that has this very piece, and of several, stays with the one that's chosen. A
// piece from a link may have none, which leaves the first.
pub fn choose_card_of(sung: Piece) {
  cards = if sung is :own(_) {
    my_pieces.copies_of(sung).map(id => Card.saved(id))
  } else {
    [Card.built_in(sung)]
  }

  if not cards.has(@card) { @card = cards.first() else first_card }
}
