import codec
import test_tabs { BrowserTab, css, open_tab, wait }
import ./helpers { conduct, open_with, seats }
import ./rules/samples { amen, drone, thunder }

with test_tabs

test "a friend who opens the link gets the performance, but not the credit" {
  tab = conduct()
  wait(1s)
  tab.press("a")
  wait(1s)
  tab.click("Finish")
  tab.click("Copy link")
  expect (tab.copied() else "").ends_with("/#begin-evensong-40-20a-end")

  friend = open_tab("/#begin-evensong-40-20a-end", browser: "friend")
  expect friend.texts(css(".figures dd")) == ["0:01", "50%", "1", "0"]
  friend.click("Pieces")
  friend.reload()
  expect friend.texts(css("#piece-evensong small")) == ["Gentle"]
}

test "a damaged link says so, and leaves the page ready to play" {
  tab = open_tab("/#evensong-40-20")
  expect tab.has_text(css(".toast"), "That link doesn't hold a performance.")
  expect tab.is_visible("Begin")
}

test "a link that has lost its last cue is refused, and not played with a hole that nobody left" {
  tab = conduct()
  wait(1s)
  for key in ["a", "shift+b", "down"] { tab.press(key) }
  wait(1s)
  tab.click("Finish")
  expect tab.is_visible("Whole, as far as it went")
  tab.click("Copy link")
  address = tab.copied() else panic("the link should be copied")
  (start, _) = (address.cut('#').1 else "").cut_text("-0b41")

  friend = open_tab("/#{start}", browser: "friend")
  expect friend.texts(css("hgroup h2")) == []
  expect friend.has_text(css(".toast"), "It may have been cut short.")
}

const odd_title = "Amen - 100% <b> & #2 ♯"

fn copy_fragment(tab: BrowserTab) -> Text {
  tab.click("Copy link")
  "#{(tab.copied() else "").cut('#').1 else ""}"
}

fn verdict(tab: BrowserTab) -> List<Text> {
  tab.texts(css("hgroup > *, .figures dd, .headings span, .string .note, tbody tr:has(button)"))
}

// All three on F♯4 breathe at 0:02.
fn perform_amen(title: Str) -> BrowserTab {
  tab = open_with([(title, amen)])
  tab.click("Begin")
  wait(2s)
  for key in ["g", "h", "i"] { tab.press(key) }
  wait(1s)
  tab.click("Finish")
  expect tab.texts(css("tbody tr:has(button)")) == ["0:02 F♯4 1.0 s Greta breathed"]
  tab
}

fn revise(tab: BrowserTab, title: Str, chords: Str) {
  tab.click(css(".tools button:first-child"))
  tab.type("Title", title)
  tab.type("Chords", chords)
  tab.click("Save")
}

test "no edit or deletion changes a performance that was linked, or can be heard again" {
  set_time_limit(240s)
  tab = perform_amen("Amen")
  (as_sung, address) = (verdict(tab), copy_fragment(tab))
  expect as_sung.has("Amen, 0:03") and not tab.is_visible("Keep this piece")
  tab.click("Pieces")
  revise(tab, odd_title, amen.replace("F#4", "Gb4"))
  expect tab.texts(css(".saved :is(strong, small)")) == [odd_title, "Yours · best 0:02"]
  expect tab.texts(css(".string .note")) == ["D3", "A3", "G♭4", "D5"]
  tab.click("Hear your last")
  expect verdict(tab) == as_sung
  tab.click("Pieces")
  revise(tab, odd_title, amen.replace("F#4", "Gb4").replace("mp", "mf"))
  expect tab.texts(css(".saved small")) == ["Yours"]
  for button in ["Delete {odd_title}", "Delete"] { tab.click(button) }
  tab.reload()
  tab.click("Hear your last")
  expect verdict(tab) == as_sung
  tab.click("Pieces")
  tab.visit("/{address}")
  expect verdict(tab) == as_sung
  tab.click("Pieces")
  expect tab.count(css(".piece")) == 3
}

test "a friend gets the piece with the link, and it's saved only once they keep it" {
  set_time_limit(240s)
  tab = perform_amen(odd_title)
  friend = open_tab("/{copy_fragment(tab)}", browser: "friend")
  expect verdict(friend) == verdict(tab) and verdict(friend).has("{odd_title}, 0:03")
  cards = open_tab("/", browser: "friend")
  expect cards.count(css(".piece")) == 3
  for _ in 0..2 { friend.click("Keep this piece") }
  expect friend.is_visible("You have this piece already.")
  expect cards.texts(css(".saved :is(strong, small)")) == [odd_title, "Yours"]
  friend.set_frame_rate(5)
  friend.click("Conduct it yourself")
  wait(1s)
  friend.click("Finish")
  expect cards.texts(css(".saved small")) == ["Yours · best 0:01"]
}

test "Thunder is conducted, linked and kept with its fff, and loses its best without it" {
  set_time_limit(480s)
  tab = open_with([("Thunder", thunder)])
  tab.click("Begin")
  expect seats(tab) == "G2 G2 G2 G3 G3 G3 D4 D4 D4 B4 B4 B4"
  wait(1s)
  for other in ["full", "loud", "very loud", "very loud"] {
    for word in ["thunderous", other] {
      expect tab.texts(css("#loudness")) == [word]
      wait(10s)
    }
  }

  wait(20s)
  expect tab.texts(css("hgroup > *")) == ["The chord fell apart", "Thunder, 1:37"]
  expect tab.texts(css(".figures dd")) == ["0:26", "89%", "6", "85"]
  expect tab.texts(css("tbody tr:has(button)"))[0] == "0:26 B4 0.7 s Lucia gasped"
  (as_sung, address) = (verdict(tab), copy_fragment(tab))
  tab.click("Pieces")
  expect tab.texts(css(".saved small")) == ["Yours · best 0:26"]
  tab.reload()
  expect tab.texts(css(".saved small")) == ["Yours · best 0:26"]

  tab.click(css("#saved-1"))
  revise(tab, "Thunder", thunder.replace("fff", "ff"))
  expect tab.texts(css(".saved small")) == ["Yours"]
  tab.click("Hear your last")
  expect verdict(tab) == as_sung
  friend = open_tab("/{address}", browser: "friend")
  expect verdict(friend) == as_sung
  for button in ["Keep this piece", "Pieces", "Edit Thunder"] { friend.click(button) }
  expect friend.value("Chords") == thunder
}

// A performance with no cues.
fn link_to(title: Str, chords: Str, ticks: Int = 20) -> Text {
  "#begin-own{codec.hex("{title}\n{chords}")}-{ticks}-end"
}

test "a linked piece can be conducted without being kept, and no other gets its best" {
  set_time_limit(120s)
  tab = open_with([("Amen", amen)])
  tab.visit("/{link_to("Theirs", amen)}")
  tab.click("Conduct it yourself")
  wait(2s)
  tab.click("Finish")
  expect tab.texts(css("hgroup p")) == ["Theirs, 0:02"] and tab.is_visible("Keep this piece")
  tab.click("Pieces")
  expect tab.texts(css(".piece small")) == ["Gentle", "Restless", "Perilous", "Yours"]
  expect tab.texts(css(".piece[aria-pressed=true] strong")) == ["Evensong"]
}

test "a thirteenth piece can't be kept from a link" {
  set_time_limit(120s)
  tab = open_with(List.filled(12, ("Amen", amen)))
  tab.visit("/{link_to("Theirs", amen)}")
  tab.click("Keep this piece")
  expect tab.has_text(css(".toast"), "You have 12 pieces saved")
  tab.click("Pieces")
  expect tab.count(css(".saved")) == 12
}

test "a piece that the browser wouldn't store can be kept on a second try" {
  set_time_limit(120s)
  tab = open_tab("/{link_to("Theirs", amen)}")
  for is_full in [true, false] {
    tab.set_storage_full(is_full)
    tab.click("Keep this piece")
    expect tab.is_visible("It's now among your pieces.") != is_full
  }

  expect open_tab("/").texts(css(".saved strong")) == ["Theirs"]
}

test "a link that was altered to hold an unsingable chord is refused" {
  tab = open_tab("/{link_to("Amen", "{amen}\nX: C3 E4 G#5 A5 p")}")
  expect tab.has_text(css(".toast"), "That link doesn't hold a performance.")
  expect tab.count(css(".piece")) == 3
}

test "a performance with no holes is called unbroken from 80 seconds on" {
  set_time_limit(120s)
  tab = open_tab("/{link_to("Drone", drone, ticks: 1600)}")
  expect tab.texts(css("hgroup > *")) == ["Unbroken", "Drone, 1:20"]
  expect tab.texts(css(".figures dd")) == ["1:20", "100%", "0", "41"]
  tab.visit("/{link_to("Drone", drone, ticks: 1599)}")
  expect tab.texts(css("hgroup > *")) == ["Whole, as far as it went", "Drone, 1:19"]
}

test "a link to a whole hour is read, and one that's a tick longer is refused" {
  set_time_limit(240s)
  tab = open_tab("/{link_to("Drone", drone, ticks: 72_000)}")
  expect tab.texts(css("hgroup > *")) == ["Held, with 3 holes", "Drone, 60:00"]
  expect tab.texts(css(".figures dd")) == ["25:19", "99%", "3", "3105"]
  expect tab.texts(css("tbody tr:has(button) td:not(:nth-child(3))"))
    == ["22:02", "D4", "Kira gasped", "31:39", "D4", "Lucia gasped", "56:59", "D4", "June gasped"]

  refused = open_tab("/{link_to("Drone", drone, ticks: 72_001)}")
  expect refused.has_text(css(".toast"), "That link doesn't hold a performance.")
  expect refused.is_visible("Begin")
}
