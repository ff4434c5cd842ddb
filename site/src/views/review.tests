import test_tabs { BrowserTab, css, wait }
import ../audio/hearing { Hearing }
import ../audio/speakers { Speakers }
import ../helpers { FakeSpeakers, conduct, heard, knocks_due, singer }

with test_tabs, Speakers = FakeSpeakers {}

// Twelve seconds of Evensong. Abe, who's alone on his note, breathes from 0:03 to 0:05.
fn perform() -> BrowserTab {
  tab = conduct()
  wait(3s)
  tab.press("a")
  wait(9s)
  tab.click("Finish")
  tab
}

// Each change in the singing. The knocks are timed in knocks.tests.
fn all_heard() -> List<Hearing> {
  var changes = List<Hearing>()
  for call in Speakers.play.calls {
    singing = call.args.hearing
    if singing != :silence and changes.last() != some(singing) { changes.push(singing) }
  }

  changes
}

fn shape_of(tab: BrowserTab, selector: Str) -> List<Text> {
  ["x", "width", "y", "height"].map(name => tab.attribute(css(selector), name) else "")
}

test "the review gives the figures, and draws the hole where it was" {
  set_time_limit(120s)
  tab = perform()
  expect tab.texts(css("hgroup > *")) == ["Held, with 1 hole", "Evensong, 0:12"]
  expect tab.texts(css(".figures dd")) == ["0:07", "83%", "1", "0"]
  expect tab.texts(css(".headings span")) == ["F", "Fmaj7"]
  expect shape_of(tab, "rect.hole") == ["60", "40", "95.56", "4"]

  // Hana, who's one of three on F4, tires after (57,600 - 30,000) / 170 ticks.
  expect shape_of(tab, "rect.strained[x='163']") == ["163", "37", "37.52", "3"]
}

test "the replay sounds just as the performance did, and stops at its end" {
  set_time_limit(120s)
  tab = perform()
  first_time = all_heard()
  tab.click("Hear it again")
  wait(4s)
  expect tab.name_of(singer(:abe)) == "Abe, F2, breathing"
  tab.press("b")
  wait(9s)

  // The performance was cut off as its last tick began, so that one isn't in the recording.
  expect first_time.size > 10 and knocks_due() == 2
  expect all_heard()[first_time.size..] == first_time[..first_time.size - 1]
  expect tab.is_visible("0:12 / 0:12") and heard() == :silence
  tab.click("Hear it again")
  expect tab.is_visible("0:00 / 0:12")
}

test "the timeline scrubs to any moment" {
  set_time_limit(120s)
  tab = perform()
  tab.type("Place in the performance", "99")
  expect tab.texts(css(".string.broken .note")) == ["F2"] and tab.is_visible("0:04 / 0:12")
  tab.type("Place in the performance", "100")
  expect (tab.attribute(css(".playhead"), "style") else "").contains("41.66")
  expect tab.count(css(".broken")) == 0
}

test "ten seconds of holes end the performance, and the next one starts afresh" {
  set_time_limit(120s)
  tab = conduct()
  tab.press_in(singer(:abe), "up")
  wait(9.8s)
  expect tab.texts(css("#grace")) == ["0.2 s"]
  wait(5s)
  expect tab.texts(css("hgroup > *")) == ["The chord fell apart", "Evensong, 0:10"]
  tab.type("Place in the performance", "150")
  tab.click("Conduct again")
  expect tab.texts(css(".figures dd")) == ["soft", "0:00", "10.0 s"]
}

test "the podium follows the chord, and counts from the last hole" {
  tab = conduct()
  tab.press("a")
  wait(13s)
  expect tab.texts(css("li[aria-current]")) == ["Fmaj7"]
  expect tab.texts(css(".figures dd")) == ["soft", "0:11", "8.0 s"]
}

test "a gasp that's covered is counted, but leaves no hole" {
  tab = conduct()
  wait(18s)
  tab.click("Finish")
  expect tab.is_visible("Whole, as far as it went")
  expect tab.texts(css(".figures dd")) == ["0:18", "100%", "0", "1"]
}

test "each hole is listed, and plays from a little before it" {
  set_time_limit(120s)
  tab = perform()
  expect tab.texts(css("tbody tr:has(button)")) == ["0:03 F2 2.0 s Abe breathed"]
  knocks_before = knocks_due()
  tab.click("Hear the missing F2 at 0:03")
  expect tab.is_visible("0:01 / 0:12") and knocks_due() == knocks_before
  wait(2.4s)
  expect knocks_due() == knocks_before + 1
}
