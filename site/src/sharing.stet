// Passes performances between friends, in the part of a link after its #.
import browser
import router
import widgets/toasts
import ./rules/link
import ./session

pub live can_share = session.performance.length() <= link.longest_link_ticks
live fragment = router.fragment()

pub action copy_link() {
  skip if running

  (page_address, _) = window.location.href.cut('#')
  if await Clipboard.write("{page_address}#{link.write(session.performance)}") {
    toasts.show("Link copied. Anyone who opens it hears this performance.", kind: :success)
  } else {
    toasts.show("This browser wouldn't copy the link.", kind: :error)
  }
}

task open_link {
  restart on @fragment

  if @fragment.is_empty() { return }
  if link.read(@fragment) is some(recording) {
    session.review(recording, :friend)

    // Once they move on, the address shouldn't still name someone else's performance.
    await until not session.is_over
    router.replace("#")
  } else {
    toasts.show("That link doesn't hold a performance. It may have been cut short.", kind: :error)
  }
}
