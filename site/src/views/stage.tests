import json
import random
import test_tabs { BrowserTab, css, open_tab, wait }
import ../helpers { conduct, open_with, seats, singer }
import ../rules/link
import ../rules/samples { close, thirteenth }

with test_tabs

// A point on the risers that's this many semitones above a singer's middle.
fn above(tab: BrowserTab, member: Member, semitones: F64) -> (F64, F64) {
  (risers, box) = (tab.bounding_box(css("#risers")), tab.bounding_box(singer(member)))
  y = box.y + box.height / 2.0 - semitones * risers.height / 41.0
  (box.x + box.width / 2.0 - risers.x, y - risers.y)
}

fn pull(tab: BrowserTab, member: Member, path: [F64]) {
  points = path.map(semitones => above(tab, member, semitones))
  tab.hover(singer(member))
  tab.pointer_down()
  for (x, y) in points { tab.point_at(css("#risers"), x, y) }
}

test "a dragged singer covers a neighbor, and doesn't take a breath" {
  tab = conduct()
  pull(tab, :boris, [-6.0])
  expect tab.name_of(singer(:boris)) == "Boris, C3, easy"
  tab.pointer_up()
  expect tab.name_of(singer(:boris)) == "Boris, F2, easy"
  tab.click(singer(:abe))
  expect tab.name_of(singer(:abe)) == "Abe, F2, breathing"
  expect tab.count(css(".broken")) == 0
}

test "a note that's out of range says so, and is refused" {
  tab = conduct()
  pull(tab, :caleb, [-7.0])
  expect tab.is_visible("Too low")
  tab.pointer_up()
  expect tab.name_of(singer(:caleb)) == "Caleb, C3, easy" and not tab.is_visible("Too low")
}

test "a click that slides is a breath, but a drag that comes back is nothing" {
  tab = conduct()
  pull(tab, :hana, [0.6])
  tab.pointer_up()
  pull(tab, :ines, [7.0, 0.0])
  tab.pointer_up()
  expect tab.name_of(singer(:hana)) == "Hana, F4, breathing"
  expect tab.name_of(singer(:ines)) == "Ines, F4, easy"
}

test "Escape or a pause calls off a drag" {
  tab = conduct()
  pull(tab, :june, [7.0])
  expect tab.count(css(".held")) == 1
  for key in each("escape", "p p").split(' ') { tab.press(key) }
  tab.pointer_up()
  expect tab.name_of(singer(:june)) == "June, F4, easy" and tab.count(css(".held")) == 0
}

test "a finger drags and taps, and an interrupted touch does nothing" {
  tab = conduct()
  for member in [Member.ines, Member.june] {
    ((x, from), (_, to)) = (above(tab, member, 0.0), above(tab, member, 7.0))
    tab.finger_down(css("#risers"), x, from)
    tab.finger_move(css("#risers"), x, to)
    if member == :ines { tab.cancel_touch() } else { tab.finger_up() }
  }

  tab.tap(singer(:kira))
  expect tab.name_of(singer(:ines)) == "Ines, F4, easy"
  expect tab.name_of(singer(:june)) == "June, C5, easy"
  expect tab.name_of(singer(:kira)) == "Kira, C5, breathing"
}

// Touches a singer, and lets go this many pixels further down.
fn slide(tab: BrowserTab, member: Member, pixels: F64) {
  (x, y) = above(tab, member, 0.0)
  tab.finger_down(css("#risers"), x, y)
  tab.finger_move(css("#risers"), x, y + pixels)
  tab.finger_up()
}

test "on a phone held sideways, a tap that slides five pixels is a breath" {
  tab = conduct()
  tab.resize(844, 390)
  slide(tab, :hana, 5.0)
  expect tab.name_of(singer(:hana)) == "Hana, F4, breathing"
}

// Greta has the shortest way to go, from D4 up to F4.
test "on any screen, a small slide is a breath, and a drag to the next string isn't" {
  set_time_limit(120s)
  (width, height) = each((568, 320), (844, 300), (844, 390), (320, 568), (1280, 800))
  tab = open_tab("/")
  for button in [css("#piece-vault"), "Begin"] { tab.click(button) }
  tab.resize(width, height)
  for (member, pixels) in [(Member.abe, -9.0), (Member.caleb, 6.0), (Member.lucia, 7.0)] {
    slide(tab, member, pixels)
    expect tab.name_of(singer(member)).ends_with("breathing")
  }

  slide(tab, :greta, -3.0 * tab.bounding_box(css("#risers")).height / 41.0)
  expect tab.name_of(singer(:greta)) == "Greta, F4, easy"
}

test "a singer can be dragged to a string that's a semitone away" {
  set_time_limit(120s)
  (width, height) = each((844, 390), (390, 800), (1280, 800))
  tab = open_with([("Close", thirteenth.repeat(2))])
  tab.click("Begin")
  tab.resize(width, height)
  slide(tab, :emil, -tab.bounding_box(css("#risers")).height / 41.0)
  expect tab.name_of(singer(:emil)) == "Emil, B♭3, easy"
}

fn conduct_close(width: Int, height: Int) -> BrowserTab {
  tab = open_with([("Close", close.repeat(2))])
  tab.click("Begin")
  tab.resize(width, height)
  tab
}

type Hand = mouse | finger

// Presses a singer, and moves through points that are so many pixels to the right and down.
fn Hand.hold(self, tab: BrowserTab, member: Member, path: [(F64, F64)]) {
  (risers, (x, y)) = (css("#risers"), above(tab, member, 0.0))
  if self == :mouse {
    tab.point_at(risers, x, y)
    tab.pointer_down()
    for (right, down) in path { tab.point_at(risers, x + right, y + down) }
  } else {
    tab.finger_down(risers, x, y)
    for (right, down) in path { tab.finger_move(risers, x + right, y + down) }
  }
}

fn Hand.let_go(self, tab: BrowserTab) {
  if self == :mouse { tab.pointer_up() } else { tab.finger_up() }
}

// The note that the white marker lies on, if there is one.
fn marked(tab: BrowserTab) -> Text? {
  if tab.count(css(".target")) == 0 { return none }
  top = try tab.attribute(css(".target"), "style")
  tab.texts(css(".string[style='{top}'] .note")).first()
}

test "a short drag crosses to the marked string, and a slide leaves the marker and breathes" {
  set_time_limit(120s)
  (width, height, pixels, note, mood) = each(
    (1920, 1080, 5.0, "B3", "breathing"),
    (1920, 1080, 9.0, "B3", "breathing"),
    (1920, 1080, 11.0, "C4", "easy"),
    (1920, 1080, 14.0, "C4", "easy"),
    (1920, 1080, 19.0, "C4", "easy"),
    (1280, 800, 7.0, "B3", "breathing"),
    (1280, 800, 12.0, "C4", "easy"),
  )
  tab = conduct_close(width, height)
  Hand.mouse.hold(tab, :emil, [(0.0, -pixels)])
  expect marked(tab) == note
  tab.pointer_up()
  expect tab.name_of(singer(:emil)) == "Emil, {note}, {mood}"
}

test "a singer who's held above their range has no marker, and stays as they were" {
  tab = conduct()
  tab.resize(1280, 800)
  pull(tab, :abe, [16.0])
  expect tab.texts(css("#singer-abe .name")) == ["Too high"] and tab.count(css(".target")) == 0
  tab.pointer_up()
  expect tab.name_of(singer(:abe)) == "Abe, F2, easy"
}

test "a click that lasts over a change of chord is a breath on the new note, even if it slid" {
  set_time_limit(120s)
  tab = conduct()
  tab.resize(1280, 800)
  wait(9s)
  Hand.mouse.hold(tab, :ines, each<List<(F64, F64)>>([], [(0.0, -6.0)]))
  expect tab.name_of(singer(:ines)) == "Ines, F4, easy"
  wait(1.4s)
  tab.pointer_up()
  expect tab.name_of(singer(:ines)) == "Ines, E4, breathing"
}

test "a drag to the side isn't a breath, but a click that slides that way is" {
  set_time_limit(120s)
  (tab, hand) = (conduct(), each(Hand.mouse, Hand.finger))
  tab.resize(1280, 800)
  for (right, down, mood) in [(120.0, 0.0, "easy"), (6.0, 4.0, "breathing")] {
    hand.hold(tab, :hana, [(right, down)])
    hand.let_go(tab)
    expect tab.name_of(singer(:hana)) == "Hana, F4, {mood}"
  }
}

test "wherever a hand goes, its singer ends on the marked string, and only a click breathes" {
  set_time_limit(240s)
  (hand, width, height) = each(
    (Hand.mouse, 1920, 1080),
    (Hand.mouse, 1280, 800),
    (Hand.finger, 820, 1180),
    (Hand.finger, 844, 390),
  )
  tab = conduct_close(width, height)
  var dice = random.new(width), notes = seats(tab).split(' ').list().map(note => "{note}")
  for seat, member in Member.all {
    reach = [2, 10, 20, 30][seat % 4]
    path = List.filled_by(1 + dice.below(2), _ => {
      (F64(dice.below(4 * reach + 1) - 2 * reach), F64(dice.below(2 * reach + 1) - reach))
    })

    own = copy notes[seat]
    hand.hold(tab, member, path)
    notes[seat] = marked(tab) else own
    hand.let_go(tab)
    expect seats(tab) == notes.join(" ")

    breathes = tab.name_of(singer(member)).ends_with("breathing")
    if notes[seat] != own or path.any(((right, _)) => right.abs() > 40.0) { expect not breathes }
    if path.all(((right, down)) => right.hypot(down) <= 4.0) { expect breathes }
  }
}

// Puts a finger on a singer, and gives the point that it's at.
fn touch(tab: BrowserTab, member: Member, finger: Int) -> (F64, F64) {
  (x, y) = above(tab, member, 0.0)
  tab.finger_down(css("#risers"), x, y, finger: finger)
  (x, y)
}

// Finishes the performance, and gives the cues that it recorded.
fn cues_given(tab: BrowserTab) -> List<Cue> {
  wait(0.6s)
  tab.click("Finish")
  saved = json.decode<Text>(tab.stored(:local, "latest") else "")
  (link.read(saved) else panic("it should be a link")).cues.map(entry => entry.cue)
}

test "two taps that overlap each grant a breath, whichever ends first" {
  set_time_limit(120s)
  (tab, order) = (conduct(), each([0, 1], [1, 0]))
  tab.resize(844, 390)
  members = [Member.caleb, Member.kira]
  for index, member in members { _ = touch(tab, member, index + 1) }
  for index in order { tab.finger_up(finger: index + 1) }
  expect cues_given(tab) == order.map(index => Cue.breathe(members[index]))
}

test "a tap grants its breath at once while another finger drags, and the drag goes on" {
  set_time_limit(120s)
  tab = conduct()
  tab.resize(844, 390)
  (x, y) = above(tab, :caleb, 9.0)
  _ = touch(tab, :caleb, 1)
  tab.finger_move(css("#risers"), x, y)
  _ = touch(tab, :kira, 2)
  tab.finger_up(finger: 2)
  expect tab.name_of(singer(:kira)) == "Kira, C5, breathing" and marked(tab) == "A3"
  tab.finger_up()
  expect tab.name_of(singer(:caleb)) == "Caleb, A3, easy"
  expect cues_given(tab) == [:breathe(:kira), :cross(:caleb, 57)]
}

// A slip is a tap that slides. Caleb and Dev both begin on C3, nine semitones below A3.
table Touch | semitones: F64 {
  tap       | 0.0
  slip      | 1.0
  drag      | 9.0
}

fn Touch.meaning(self, member: Member) -> Cue {
  if self == :drag { :cross(member, 57) } else { :breathe(member) }
}

test "each of two fingers does what it would alone, even on one singer, unless it's interrupted" {
  set_time_limit(240s)
  (members, order) =
    ([Member.caleb, each(Member.dev, Member.caleb)], each([0, 1][..], [1, 0][..], []))
  tab = conduct()
  tab.resize(844, 390)
  semitone = tab.bounding_box(css("#risers")).height / 41.0
  for touches in Touch.all.flat_map(first => Touch.all.map(second => [first, second])) {
    starts = List.filled_by(2, index => touch(tab, members[index], index + 1))
    for index, (x, y) in starts {
      if touches[index] == :tap { continue }
      tab.finger_move(css("#risers"), x, y - touches[index].semitones * semitone, finger: index + 1)
    }

    // A cue that's given twice at once is followed once.
    var meant = List<Cue>()
    for index in order {
      tab.finger_up(finger: index + 1)
      cue = touches[index].meaning(members[index])
      if not meant.has(cue) { meant.push(cue) }
    }

    if order.is_empty() { tab.cancel_touch() }
    expect tab.count(css(".held")) == 0 and cues_given(tab) == meant
    tab.click("Conduct again")
  }
}

test "a tap isn't lost to a finger that has missed its singer and is sliding" {
  set_time_limit(120s)
  (tab, place) = (conduct(), css(each("#risers", "#hint")))
  tab.resize(844, 390)
  tab.finger_down(place, 10.0, 10.0)
  tab.finger_move(place, 60.0, 0.0)
  _ = touch(tab, :kira, 2)
  tab.finger_up(finger: 2)
  expect tab.name_of(singer(:kira)) == "Kira, C5, breathing"
}

test "a tap isn't lost to the marker of a neighbor who's being dragged" {
  set_time_limit(120s)
  tab = conduct()
  tab.resize(844, 390)
  (x, y) = touch(tab, :caleb, 1)
  tab.finger_move(css("#risers"), x, y - 12.0)
  (risers, marker) = (tab.bounding_box(css("#risers")), tab.bounding_box(css(".target")))
  tab.finger_down(css("#risers"), marker.x + 6.0 - risers.x, marker.y + 4.0 - risers.y, finger: 2)
  tab.finger_up(finger: 2)
  expect tab.name_of(singer(:boris)) == "Boris, C3, breathing"
}

test "Enter or Space grants a breath, but not the right button, or a press before the start" {
  tab = open_tab("/")
  pull(tab, :hana, [7.0])
  expect tab.count(css(".held")) == 0
  tab.pointer_up()
  tab.click("Begin")
  tab.right_click(singer(:hana))
  tab.press_in(singer(:ines), "enter")
  tab.press_in(singer(:kira), "space")
  expect cues_given(tab) == [:breathe(:ines), :breathe(:kira)]
}

test "the keys pick, move and rest a singer" {
  tab = conduct()
  for key in ["shift+c", "left", "down", "down", "a", "right", "up"] { tab.press(key) }
  expect tab.name_of(singer(:abe)) == "Abe, F2, breathing"
  expect tab.name_of(singer(:boris)) == "Boris, F2, easy"
  expect tab.name_of(singer(:caleb)) == "Caleb, A3, easy"
}

test "a singer's mouth is on their string, and their rail ends where their range does" {
  tab = conduct()
  wait(1s)
  strings = tab.bounding_boxes(css(".string .note")).map(box => box.y + box.height / 2.0)
  mouth = tab.bounding_box(css("#singer-ines .mouth"))
  rail = tab.bounding_box(css(".column:has(#singer-ines) .rail"))
  expect (mouth.y + mouth.height / 2.0 - strings[3]).abs() < 3.0
  expect (rail.y + rail.height - strings[2]).abs() < 3.0
}
