import test_tabs { css, open_tab, wait }
import ./helpers { conduct }

with test_tabs

test "a friend who opens the link gets the performance, but not the credit" {
  tab = conduct()
  wait(1s)
  tab.press("a")
  wait(1s)
  tab.click("Finish")
  tab.click("Copy link")
  expect (tab.copied() else "").ends_with("/#evensong-40-20a")

  friend = open_tab("/#evensong-40-20a", browser: "friend")
  expect friend.texts(css(".figures dd")) == ["0:01", "50%", "1", "0"]
  friend.click("Pieces")
  friend.reload()
  expect friend.texts(css("#piece-evensong small")) == ["Gentle"]
}

test "a damaged link says so, and leaves the page ready to play" {
  tab = open_tab("/#evensong-40-20")
  expect tab.has_text(css(".toast"), "That link doesn't hold a performance.")
  expect tab.is_visible("Begin")
}
