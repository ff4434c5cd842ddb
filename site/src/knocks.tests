// Listens for knocks in the samples that the page would send to the speakers.
import random
import test_tabs { BrowserTab, css, open_tab, wait }
import ./audio/hearing { Hearing }
import ./audio/measures { level, rate, record }
import ./audio/speakers { Speakers }
import ./audio/synth { Synth }
import ./rules/link
import ./rules/ticks { ticks_per_second }

with test_tabs, Speakers = Tape {}

const one_tick = 1s / ticks_per_second

// `played` has the time of each call, and how many knocks had come due by then.
shared type Tape { played: List<(Moment, Int)> = [], clock_lag: Duration = 0s }

Tape is Speakers {
  fn wake(self) {}

  fn play(edit self, _hearing: Hearing, knocks_due: Int) {
    @played.push((Clock.now() + @clock_lag, knocks_due))
  }
}

// While a frame runs, the test's clock still has the time of the frame before.
fn run_for(time: Duration) {
  Speakers.clock_lag = one_tick
  wait(time)
  Speakers.clock_lag = 0s
}

// Plays the tape with its voices left out. Gives each tick that begins with a knock, counted from
// when the page was opened.
fn knocks_heard() -> List<Int> {
  var synth = Synth(rate), found = List<Int>()
  var (next, given, tick, now) = (0, 0, 0, Speakers.played[0].0)
  while now <= Clock.now() {
    while Speakers.played.get(next) is some((at, due)) and at <= now {
      synth.knock(due - given)
      given = due
      next += 1
    }

    samples = record(0.05, (edit block) => synth.fill(edit block))
    if level(samples[..samples.size / 10]) > 0.17 { found.push(tick) }
    tick += 1
    now += one_tick
  }

  found
}

fn open(address: Str) -> BrowserTab {
  tab = open_tab(address)
  tab.set_frame_rate(ticks_per_second)
  tab
}

test "each hole knocks, even if another is open or has only just closed" {
  set_time_limit(120s)
  (fragment, length, openings) = each(
    ("evensong-800", 40s, [600, 671, 748][..]),
    ("evensong-120-20a-40k-0l", 6s, [20, 60][..]),
    ("evensong-260-180h72-0i72-0j72-40i64", 13s, [180, 200][..]),
  )
  open("/#{fragment}").click("Hear it again")
  run_for(length + 1s)
  expect knocks_heard() == openings
}

test "starting or resuming in the middle of a hole doesn't knock" {
  set_time_limit(120s)
  tab = open("/#evensong-800")
  tab.click("Hear the missing G2 at 0:33")
  expect tab.value("Place in the performance") == "631"
  run_for(35s - 31.55s)
  tab.click("Pause")
  run_for(1s)
  tab.click("Hear it again")
  run_for(6s)
  expect knocks_heard() == [671 - 631, 748 - 631 + 20]
}

test "holes that open together share a knock, and one at the very start has one, each time" {
  set_time_limit(120s)
  (fragment, opening) = each(("evensong-100-20a-0k-0l", 20), ("evensong-100-0a", 0))
  tab = open("/#{fragment}")
  for _ in 0..2 {
    tab.click("Hear it again")
    run_for(5s)
  }

  expect knocks_heard() == [opening, 100 + opening]
}

test "while conducting, a hole knocks as its first tick is recorded, and not on resuming" {
  set_time_limit(120s)
  tab = open("/")
  tab.click("Begin")
  for keys in ["a", "p p", "k l"] {
    run_for(1s)
    for key in keys.split(' ') { tab.press(key) }
  }

  run_for(3s)
  tab.click("Finish")
  expect tab.texts(css("tbody button")) == ["0:01", "0:03"]
  expect knocks_heard() == [20 + 1, 60 + 1]
}

test "a note that's covered within the tick isn't a hole, and doesn't knock" {
  tab = open("/")
  tab.click("Begin")
  for key in ["a", "shift+b", "down"] { tab.press(key) }
  run_for(1s)
  tab.click("Finish")
  expect tab.is_visible("Whole, as far as it went")
  expect knocks_heard() == []
}

test "holes that pass within one slow frame still knock one by one" {
  tab = open("/#evensong-20-5a48-1a41-1a48-1a41")
  tab.set_frame_rate(5)
  tab.click("Hear it again")
  run_for(1s)
  expect tab.is_visible("Held, with 2 holes") and knocks_heard().size == 2
}

test "a hole that opens just as the chord falls apart knocks" {
  set_time_limit(120s)
  tab = open("/")
  tab.click("Begin")
  for key in ["shift+a", "up"] { tab.press(key) }
  run_for(one_tick * 199)
  for key in ["k", "l"] { tab.press(key) }
  run_for(1s)
  expect tab.texts(css("tbody button")) == ["0:00", "0:09"]
  expect knocks_heard() == [0 + 1, 199 + 1]
}

// Abe is alone on F2, and once Kira has left C5, so is Lucia. Either can open or close a hole.
table Move      | keys: Str {
  abe_leaves    | "shift+a up"
  abe_returns   | "shift+a down"
  lucia_leaves  | "shift+l down"
  lucia_returns | "shift+l up"
  both_breathe  | "a l"
  pause_briefly | "p p"
}

type Gap = Int where 0 <= it <= 3
type Control = play_or_pause | scrub_near(hole: u8, offset: Gap) | hear_first_hole

// Gives the performance as its link tells it. Abe's last move makes sure that it has a hole.
fn perform(tab: BrowserTab, moves: [(Gap, Move)]) -> Recording {
  tab.click("Begin")
  for key in ["shift+k", "down"] { tab.press(key) }
  for (gap, move) in moves + [(1, Move.abe_leaves)] {
    run_for(one_tick * gap)
    for key in move.keys.split(' ') { tab.press(key) }
  }

  run_for(one_tick * 4)
  tab.click("Finish")
  tab.click("Copy link")
  address = tab.copied() else panic("the link should be copied")
  link.read(address.cut('#').1 else "") else panic("the link should be read")
}

fn expect_knocks_at_openings(moves: [(Gap, Move)], controls: [(Gap, Control)]) {
  tab = open("/")
  recording = perform(tab, moves)
  (openings, length) = (recording.holes.map(hole => hole.from), recording.length())
  var expected = List.filled_by(length, tick => tick + 1).filter(end => openings.has(end - 1))
  var now = length, place = 0, is_playing = false
  for (gap, control) in [(1, Control.play_or_pause)] + controls {
    for _ in 0..=gap {
      run_for(one_tick)
      now += 1
      if not is_playing { continue }
      place += 1
      if openings.has(place) { expected.push(now) }
      is_playing = place < length
    }

    // Nobody could press a control in the very instant of a knock.
    if expected.last() == some(now) { continue }
    match control {
      :play_or_pause => {
        tab.press("p")
        is_playing = not is_playing
        if place == length { place = 0 }
      }
      :scrub_near(hole, offset) => {
        to = max(0, openings[hole % openings.size] + offset - 1)
        if to == place { continue }
        tab.type("Place in the performance", "{to}")
        place = to
      }
      :hear_first_hole => {
        tab.click(css("tbody tr:nth-child(1 of :has(button)) button"))
        (place, is_playing) = (max(0, openings[0] - 40), true)
      }
    }

    if is_playing and openings.has(place) { expected.push(now) }
  }

  expect knocks_heard() == expected
}

// Opening a review in Chromium takes seconds, so this draws a few long sessions.
test "however it's conducted and replayed, it knocks just where a listed hole opens" {
  set_time_limit(240s)
  var dice = random.new(each(1..=4))
  moves = List.filled_by(24, _ => (Gap(dice.below(4)), Move.all[dice.below(Move.all.size)]))
  controls = List.filled_by(48, _ => {
    scrub = Control.scrub_near(u8(dice.below(256)), dice.below(4))
    (Gap(dice.below(4)), [scrub, scrub, :play_or_pause, :hear_first_hole][dice.below(4)])
  })

  expect_knocks_at_openings(moves, controls)
}

test "scrubbing or resuming at the very moment that a hole opens knocks, and a tick later doesn't" {
  set_time_limit(120s)
  expect_knocks_at_openings(
    [(3, :lucia_leaves)],
    [
      (0, :scrub_near(1, 1)), (1, :scrub_near(1, 2)), (0, :play_or_pause), (0, :scrub_near(0, 1)),
      (0, :play_or_pause), (2, :hear_first_hole),
    ],
  )
}
