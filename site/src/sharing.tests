import test_tabs { css, open_tab, wait }
import ./helpers { conduct }

with test_tabs

test "a friend who opens the link gets the performance, but not the credit" {
  tab = conduct()
  wait(1s)
  tab.press("a")
  wait(1s)
  tab.click("Finish")
  tab.click("Copy link")
  expect (tab.copied() else "").ends_with("/#begin-evensong-40-20a-end")

  friend = open_tab("/#begin-evensong-40-20a-end", browser: "friend")
  expect friend.texts(css(".figures dd")) == ["0:01", "50%", "1", "0"]
  friend.click("Pieces")
  friend.reload()
  expect friend.texts(css("#piece-evensong small")) == ["Gentle"]
}

test "a damaged link says so, and leaves the page ready to play" {
  tab = open_tab("/#evensong-40-20")
  expect tab.has_text(css(".toast"), "That link doesn't hold a performance.")
  expect tab.is_visible("Begin")
}

test "a link that has lost its last cue is refused, and not played with a hole that nobody left" {
  tab = conduct()
  wait(1s)
  for key in ["a", "shift+b", "down"] { tab.press(key) }
  wait(1s)
  tab.click("Finish")
  expect tab.is_visible("Whole, as far as it went")
  tab.click("Copy link")
  address = tab.copied() else panic("the link should be copied")
  (start, _) = (address.cut('#').1 else "").cut_text("-0b41")

  friend = open_tab("/#{start}", browser: "friend")
  expect friend.texts(css("hgroup h2")) == []
  expect friend.has_text(css(".toast"), "It may have been cut short.")
}
