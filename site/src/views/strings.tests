import test_tabs { BrowserTab, css, wait }
import ../helpers { open_with, seats, singer }
import ../rules/samples { ninth }

fn six_seconds_into(chords: Str) -> BrowserTab {
  tab = open_with([("Ninth", chords)])
  tab.set_frame_rate(10)
  tab.click("Begin")
  tab.resize(1280, 800)
  wait(6s)
  tab
}

test "a note that nobody can meet is named once, and is said to come after the change"
    with test_tabs {
  set_time_limit(120s)
  tab = six_seconds_into(ninth)
  expect tab.texts(css(".note")) == ["F2", "C3", "A3", "F4"]
  expect tab.texts(css(".coming")) == ["F4 after the change", "↑ G4"]
  labels = tab.bounding_boxes(css(".coming"))
  expect not labels[0].overlaps(labels[1])

  wait(4.6s)
  expect seats(tab).ends_with("A3 G4 G4 G4 G4")
  tab.press_in(singer(:june), "down")
  wait(1s)
  tab.click("Finish")
  expect tab.texts(css("tbody tr:has(button)")) == ["0:10 F4 0.5 s Nobody took it up"]
}

test "a note that someone can meet needs a voice until they're sent" with test_tabs {
  set_time_limit(120s)
  tab = six_seconds_into(ninth.replace("G4", "C5"))
  expect tab.texts(css(".note")) == ["F2", "C3", "A3", "F4"]
  expect tab.texts(css(".coming")) == ["F4 needs a voice", "↑ C5"]
  tab.press_in(singer(:greta), "up")
  expect tab.texts(css(".coming")) == ["+ F4", "↑ C5"]
  wait(5s)
  tab.click("Finish")
  expect tab.texts(css("hgroup > *")) == ["Whole, as far as it went", "Ninth, 0:10"]
}
