// Listens for knocks in the samples that the page would send to the speakers.
import test_tabs { BrowserTab, css, open_tab, wait }
import ./audio/listening { level, rate, record }
import ./audio/synth { Synth }

with test_tabs, Speakers = Tape {}

const one_tick = 1s / ticks_per_second

shared type Tape { played: List<(Moment, Hearing)> = [], clock_lag: Duration = 0s }

Tape is Speakers {
  fn wake(self) {}

  fn play(edit self, hearing: Hearing) { @played.push((Clock.now() + @clock_lag, hearing)) }
}

// While a frame runs, the test's clock still has the time of the frame before.
fn listen(time: Duration) {
  Speakers.clock_lag = one_tick
  wait(time)
  Speakers.clock_lag = 0s
}

// Plays the tape with its voices left out. Gives each tick that begins with a knock, counted from
// when the page was opened.
fn knocks_heard() -> List<Int> {
  var synth = Synth(rate), knocks = List<Int>()
  var (next, tick, now) = (0, 0, Speakers.played[0].0)
  while now <= Clock.now() {
    while Speakers.played.get(next) is some((at, hearing)) and at <= now {
      synth.play(Hearing { ..hearing, sounds: [] })
      next += 1
    }

    samples = record(0.05, (edit block) => synth.fill(edit block))
    if level(samples[..samples.size / 10]) > 0.17 { knocks.push(tick) }
    tick += 1
    now += one_tick
  }

  knocks
}

fn open(address: Str) -> BrowserTab {
  tab = open_tab(address)
  tab.set_frame_rate(ticks_per_second)
  tab
}

test "each hole knocks, even if another is open or has only just closed" {
  set_time_limit(120s)
  (link, length, openings) = each(
    ("evensong-800", 40s, [600, 671, 748][..]),
    ("evensong-120-20a-40k-0l", 6s, [20, 60][..]),
    ("evensong-260-180h72-0i72-0j72-40i64", 13s, [180, 200][..]),
  )
  open("/#{link}").click("Hear it again")
  listen(length + 1s)
  expect knocks_heard() == openings
}

test "starting or resuming in the middle of a hole doesn't knock" {
  set_time_limit(120s)
  tab = open("/#evensong-800")
  tab.click("Hear the missing G2 at 0:33")
  expect tab.value("Place in the performance") == "631"
  listen(35s - 31.55s)
  tab.click("Pause")
  listen(1s)
  tab.click("Hear it again")
  listen(6s)
  expect knocks_heard() == [671 - 631, 748 - 631 + 20]
}

test "holes that open together share a knock, and one at the very start has one, each time" {
  set_time_limit(120s)
  (link, opening) = each(("evensong-100-20a-0k-0l", 20), ("evensong-100-0a", 0))
  tab = open("/#{link}")
  for _ in 0..2 {
    tab.click("Hear it again")
    listen(5s)
  }

  expect knocks_heard() == [opening, 100 + opening]
}

test "while conducting, a hole knocks as its first tick is recorded, and not on resuming" {
  set_time_limit(120s)
  tab = open("/")
  tab.click("Begin")
  for keys in ["a", "p p", "k l"] {
    listen(1s)
    for key in keys.split(' ') { tab.press(key) }
  }

  listen(3s)
  tab.click("Finish")
  expect tab.texts(css("tbody button")) == ["0:01", "0:03"]
  expect knocks_heard() == [20 + 1, 60 + 1]
}

test "a note that's covered within the tick isn't a hole, and doesn't knock" {
  tab = open("/")
  tab.click("Begin")
  for key in ["a", "shift+b", "down"] { tab.press(key) }
  listen(1s)
  tab.click("Finish")
  expect tab.is_visible("Whole, as far as it went")
  expect knocks_heard() == []
}
