// The player's latest performance, which is saved in the browser as its link's text.
import storage
import ./rules/link
import ./rules/recording { Recording }

live saved = storage.slot<Text>("latest", "")

pub live is_kept = not @saved.value.is_empty()

pub fn keep(performance: Recording) {
  fits = performance.length() <= link.longest_link_ticks
  @saved.set(if fits { link.write(performance) } else { "" })
}

// Gives none if what's saved was damaged, or written by a version with other rules.
pub fn recall() -> Recording? { link.read(@saved.value) }
