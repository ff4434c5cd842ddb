import test_tabs { css, open_tab, wait }
import ../audio/speakers { Speakers }
import ../helpers { FakeSpeakers, conduct, heard, singer }

with test_tabs, Speakers = FakeSpeakers {}

test "choosing a piece seats the choir, who are silent until it begins" {
  tab = open_tab("/")
  tab.click(css("#piece-aurora"))
  expect tab.texts(css(".string .note")) == ["A♭2", "E♭3", "C4", "E♭4", "G4", "C5"]
  for key in ["a", "p"] { tab.press(key) }
  expect heard() == :silence and Speakers.wake.calls.is_empty()
  tab.click("Begin")
  expect heard().sounds()[0] == :tone(44, 0) and Speakers.wake.calls.size == 1
}

test "a best is kept for its own piece, and a worse try doesn't replace it" {
  set_time_limit(120s)
  tab = conduct()
  wait(7s)
  tab.press("a")
  wait(3s)
  tab.click("Finish")
  expect tab.texts(css(".figures div"))[0] == "Longest unbroken · new best 0:07"
  tab.click("Conduct again")
  wait(2s)
  tab.click("Finish")
  expect tab.texts(css(".figures div"))[0] == "Longest unbroken 0:02"
  tab.reload()
  expect tab.texts(css(".piece small")) == ["Gentle · best 0:07", "Restless", "Perilous"]
}

test "a best isn't lost to a friend's link that's opened in the middle of it" {
  set_time_limit(120s)
  tab = conduct()
  wait(3s)
  tab.visit("/#aurora-20")
  tab.click("Pieces")
  expect tab.texts(css(".piece small")) == ["Gentle · best 0:03", "Restless", "Perilous"]
}

test "a built-in piece earns a star for 80 unbroken seconds" {
  tab = open_tab("/")
  tab.store(:local, "bests", `{"longest": {"aurora": 1599, "vault": 1600}}`)
  expect tab.texts(css(".piece small"))
    == ["Gentle", "Restless · best 1:19", "Perilous · best 1:20 ★"]
}

test "the demonstration holds a round, takes no cues, and earns no best" {
  set_time_limit(120s)
  tab = open_tab("/")
  tab.set_frame_rate(5)
  tab.click("Watch it done")
  tab.press("a")
  expect tab.is_disabled(singer(:abe))
  wait(81s)
  expect tab.is_visible("Round 2") and tab.is_visible("gentle")
  expect tab.texts(css("li[aria-current]")) == ["F"] and heard().loudness() == :mp
  tab.click("Finish")
  expect tab.is_visible("Unbroken, without a gasp")
  tab.click("Pieces")
  expect tab.texts(css("#piece-evensong small")) == ["Gentle"]
}

test "finishing before a sound has been made goes back to the pieces" {
  tab = conduct()
  tab.click("Finish")
  expect tab.is_visible("Begin")
}
