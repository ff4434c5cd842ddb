// Passes performances between friends, in the part of a link after its #.
import browser
import router
import widgets/toasts
import ./choice
import ./my_pieces
import ./rules/link
import ./session

pub live can_share = session.performance.length() <= link.longest_link_ticks

pub live can_keep = session.performance.choir.piece is :own(_)
  and (session.conductor == :friend or my_pieces.get(choice.saved_id) is none)

live fragment = router.fragment()

pub action copy_link() {
  skip if running

  (page_address, _) = window.location.href.cut('#')
  if await Clipboard.write("{page_address}#{link.write(session.performance)}") {
    toasts.show("Link copied. Anyone who opens it hears this performance.", kind: :success)
  } else {
    toasts.show("This browser wouldn't copy the link.", kind: :error)
  }
}

pub fn keep_piece() {
  piece = session.performance.choir.piece
  :own(score) = piece else return
  twin = my_pieces.copies_of(piece).first()

  // The page holds a piece that the browser wouldn't store, so that one is tried again.
  if twin is not none and not my_pieces.has_failed {
    toasts.show("You have this piece already.")
  } else if my_pieces.save(score.value, replacing: twin) is none {
    toasts.show(my_pieces.no_room, kind: :error)
  } else if not my_pieces.has_failed {
    toasts.show("It's now among your pieces.", kind: :success)
  }

  choice.choose_card_of(piece)
}

task open_link {
  restart on @fragment

  if @fragment.is_empty() { return }
  if link.read(@fragment) is some(recording) {
    session.review(recording, :friend)

    // Once they move on, the address shouldn't still name someone else's performance.
    await until not session.is_over
    router.replace("#")
  } else {
    toasts.show("That link doesn't hold a performance. It may have been cut short.", kind: :error)
  }
}
