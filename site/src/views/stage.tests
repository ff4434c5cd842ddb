import json
import random
import test_tabs { BrowserTab, css, open_tab, wait }
import ../helpers { conduct, open_with, seats, singer }
import ../rules/link
import ../rules/samples { major_seventh, thirteenth }

with test_tabs

type Hand = mouse | finger | second_finger

// A hand that's down, and the point on the risers where it landed.
data Hold { tab: BrowserTab, hand: Hand, x: F64, y: F64 }

fn Hand.number(self) -> Int {
  if self == :second_finger { 2 } else { 1 }
}

// Presses the middle of a singer.
fn Hand.press(self, tab: BrowserTab, member: Member) -> Hold {
  (risers, box) = (tab.bounding_box(css("#risers")), tab.bounding_box(singer(member)))
  (x, y) = (box.x + box.width / 2.0 - risers.x, box.y + box.height / 2.0 - risers.y)
  if self == :mouse {
    tab.point_at(css("#risers"), x, y)
    tab.pointer_down()
  } else {
    tab.finger_down(css("#risers"), x, y, finger: @number())
  }

  Hold { tab, hand: self, x, y }
}

// Every move is in pixels, from where the hand landed.
fn Hold.move(self, up: F64, right: F64 = 0.0) {
  if @hand == :mouse {
    @tab.point_at(css("#risers"), @x + right, @y - up)
  } else {
    @tab.finger_move(css("#risers"), @x + right, @y - up, finger: @hand.number())
  }
}

fn Hold.let_go(self) {
  if @hand == :mouse { @tab.pointer_up() } else { @tab.finger_up(finger: @hand.number()) }
}

// Presses a singer, moves once and lets go.
fn Hand.drag(self, tab: BrowserTab, member: Member, up: F64, right: F64 = 0.0) {
  hold = @press(tab, member)
  hold.move(up, right: right)
  hold.let_go()
}

// A semitone's height in pixels.
fn semitone(tab: BrowserTab) -> F64 { tab.bounding_box(css("#risers")).height / 41.0 }

// The note that the white marker lies on, if there is one.
fn marked(tab: BrowserTab) -> Text? {
  if tab.count(css(".target")) == 0 { return none }
  top = try tab.attribute(css(".target"), "style")
  tab.texts(css(".string[style='{top}'] .note")).first()
}

// Begins a piece that has this chord twice.
fn conduct_chord(chord: Str, width: Int, height: Int) -> BrowserTab {
  tab = open_with([("One chord", chord.repeat(2))])
  tab.click("Begin")
  tab.resize(width, height)
  tab
}

test "a dragged singer covers a neighbor, and doesn't take a breath" {
  tab = conduct()
  hold = Hand.mouse.press(tab, :boris)
  hold.move(-6.0 * semitone(tab))
  expect tab.name_of(singer(:boris)) == "Boris, C3, easy"
  hold.let_go()
  expect tab.name_of(singer(:boris)) == "Boris, F2, easy"
  tab.click(singer(:abe))
  expect tab.name_of(singer(:abe)) == "Abe, F2, breathing"
  expect tab.count(css(".broken")) == 0
}

test "README.md's first cover, breath and piece go as it says, however slowly" {
  set_time_limit(120s)
  tab = conduct()
  wait(each(0s, 13s, 26s))
  hold = Hand.mouse.press(tab, :boris)
  hold.move(-8.0 * semitone(tab))
  expect marked(tab) == "F2"
  hold.let_go()
  tab.click(singer(:abe))
  wait(3s)
  tab.click("Finish")
  expect tab.is_visible("Whole, as far as it went")
  for button in ["Hear it again", "Pieces", "Write your own"] { tab.click(button) }
  tab.type("Chords", "D: D3 A3 F#4 D5 p\nG/D: D3 B3 G4 D5 mp")
  for button in ["Save", "Begin"] { tab.click(button) }
  expect tab.texts(css("ol li")) == ["D", "G/D"]
}

test "a note that's out of range says so, and is refused" {
  tab = conduct()
  hold = Hand.mouse.press(tab, :caleb)
  hold.move(-7.0 * semitone(tab))
  expect tab.is_visible("Too low")
  hold.let_go()
  expect tab.name_of(singer(:caleb)) == "Caleb, C3, easy" and not tab.is_visible("Too low")
}

test "a click that slides is a breath, but a drag that comes back is nothing" {
  tab = conduct()
  Hand.mouse.drag(tab, :hana, 0.6 * semitone(tab))
  hold = Hand.mouse.press(tab, :ines)
  for up in [7.0 * semitone(tab), 0.0] { hold.move(up) }
  hold.let_go()
  expect tab.name_of(singer(:hana)) == "Hana, F4, breathing"
  expect tab.name_of(singer(:ines)) == "Ines, F4, easy"
}

test "Escape or a pause calls off a drag" {
  tab = conduct()
  hold = Hand.mouse.press(tab, :june)
  hold.move(7.0 * semitone(tab))
  expect tab.count(css(".held")) == 1
  for key in each("escape", "p p").split(' ') { tab.press(key) }
  hold.let_go()
  expect tab.name_of(singer(:june)) == "June, F4, easy" and tab.count(css(".held")) == 0
}

test "a finger drags and taps, and an interrupted touch does nothing" {
  tab = conduct()
  for member in [Member.ines, Member.june] {
    hold = Hand.finger.press(tab, member)
    hold.move(7.0 * semitone(tab))
    if member == :ines { tab.cancel_touch() } else { hold.let_go() }
  }

  tab.tap(singer(:kira))
  expect tab.name_of(singer(:ines)) == "Ines, F4, easy"
  expect tab.name_of(singer(:june)) == "June, C5, easy"
  expect tab.name_of(singer(:kira)) == "Kira, C5, breathing"
}

test "on a phone held sideways, a tap that slides five pixels is a breath" {
  tab = conduct()
  tab.resize(844, 390)
  Hand.finger.drag(tab, :hana, -5.0)
  expect tab.name_of(singer(:hana)) == "Hana, F4, breathing"
}

// Greta has the shortest way to go, from D4 up to F4.
test "on any screen, a small slide is a breath, and a drag to the next string isn't" {
  set_time_limit(120s)
  (width, height) = each((568, 320), (844, 300), (844, 390), (320, 568), (1280, 800))
  tab = open_tab("/")
  for button in [css("#piece-vault"), "Begin"] { tab.click(button) }
  tab.resize(width, height)
  for (member, up) in [(Member.abe, 9.0), (Member.caleb, -6.0), (Member.lucia, -7.0)] {
    Hand.finger.drag(tab, member, up)
    expect tab.name_of(singer(member)).ends_with("breathing")
  }

  Hand.finger.drag(tab, :greta, 3.0 * semitone(tab))
  expect tab.name_of(singer(:greta)) == "Greta, F4, easy"
}

test "a singer can be dragged to a string that's a semitone away" {
  set_time_limit(120s)
  (width, height) = each((844, 390), (390, 800), (1280, 800))
  tab = conduct_chord(thirteenth, width, height)
  Hand.finger.drag(tab, :emil, semitone(tab))
  expect tab.name_of(singer(:emil)) == "Emil, B♭3, easy"
}

test "a short drag crosses to the marked string, and a slide leaves the marker and breathes" {
  set_time_limit(120s)
  (width, height, up, note, mood) = each(
    (1920, 1080, 5.0, "B3", "breathing"),
    (1920, 1080, 9.0, "B3", "breathing"),
    (1920, 1080, 11.0, "C4", "easy"),
    (1920, 1080, 14.0, "C4", "easy"),
    (1920, 1080, 19.0, "C4", "easy"),
    (1280, 800, 7.0, "B3", "breathing"),
    (1280, 800, 12.0, "C4", "easy"),
  )
  tab = conduct_chord(major_seventh, width, height)
  hold = Hand.mouse.press(tab, :emil)
  hold.move(up)
  expect marked(tab) == note
  hold.let_go()
  expect tab.name_of(singer(:emil)) == "Emil, {note}, {mood}"
}

test "a singer who's held above their range has no marker, and stays as they were" {
  tab = conduct()
  tab.resize(1280, 800)
  hold = Hand.mouse.press(tab, :abe)
  hold.move(16.0 * semitone(tab))
  expect tab.texts(css("#singer-abe .name")) == ["Too high"] and tab.count(css(".target")) == 0
  hold.let_go()
  expect tab.name_of(singer(:abe)) == "Abe, F2, easy"
}

test "a click that lasts over a change of chord is a breath on the new note, even if it slid" {
  set_time_limit(120s)
  tab = conduct()
  tab.resize(1280, 800)
  wait(9s)
  hold = Hand.mouse.press(tab, :ines)
  if each(false, true) { hold.move(6.0) }
  expect tab.name_of(singer(:ines)) == "Ines, F4, easy"
  wait(1.4s)
  hold.let_go()
  expect tab.name_of(singer(:ines)) == "Ines, E4, breathing"
}

test "a drag to the side isn't a breath, but a click that slides that way is" {
  set_time_limit(120s)
  (tab, hand) = (conduct(), each(Hand.mouse, Hand.finger))
  tab.resize(1280, 800)
  for (right, up, mood) in [(120.0, 0.0, "easy"), (6.0, -4.0, "breathing")] {
    hand.drag(tab, :hana, up, right: right)
    expect tab.name_of(singer(:hana)) == "Hana, F4, {mood}"
  }
}

test "wherever a hand goes, its singer ends on the marked string, and only a click breathes" {
  set_time_limit(240s)
  (hand, width, height) = each(
    (Hand.mouse, 1920, 1080),
    (Hand.mouse, 1280, 800),
    (Hand.finger, 820, 1180),
    (Hand.finger, 844, 390),
  )
  tab = conduct_chord(major_seventh, width, height)
  var dice = random.new(width), notes = seats(tab).split(' ').list().map(note => "{note}")
  for seat, member in Member.all {
    reach = [2, 10, 20, 30][seat % 4]
    path = List.filled_by(1 + dice.below(2), _ => {
      (F64(dice.below(4 * reach + 1) - 2 * reach), F64(reach - dice.below(2 * reach + 1)))
    })

    own = copy notes[seat]
    hold = hand.press(tab, member)
    for (right, up) in path { hold.move(up, right: right) }
    notes[seat] = marked(tab) else own
    hold.let_go()
    expect seats(tab) == notes.join(" ")

    breathes = tab.name_of(singer(member)).ends_with("breathing")
    if notes[seat] != own or path.any(((right, _)) => right.abs() > 40.0) { expect not breathes }
    if path.all(((right, up)) => right.hypot(up) <= 4.0) { expect breathes }
  }
}

// Finishes the performance, and gives the cues that it recorded.
fn cues_given(tab: BrowserTab) -> List<Cue> {
  wait(0.6s)
  tab.click("Finish")
  saved = json.decode<Text>(tab.stored(:local, "latest") else "")
  (link.read(saved) else panic("it should be a link")).cues.map(entry => entry.cue)
}

fn press_both(tab: BrowserTab, members: [Member]) -> List<Hold> {
  [Hand.finger.press(tab, members[0]), Hand.second_finger.press(tab, members[1])]
}

test "two taps that overlap each grant a breath, whichever ends first" {
  set_time_limit(120s)
  (tab, order) = (conduct(), each([0, 1], [1, 0]))
  tab.resize(844, 390)
  members = [Member.caleb, Member.kira]
  holds = press_both(tab, members)
  for index in order { holds[index].let_go() }
  expect cues_given(tab) == order.map(index => Cue.breathe(members[index]))
}

test "a tap grants its breath at once while another finger drags, and the drag goes on" {
  set_time_limit(120s)
  tab = conduct()
  tab.resize(844, 390)
  hold = Hand.finger.press(tab, :caleb)
  hold.move(9.0 * semitone(tab))
  Hand.second_finger.press(tab, :kira).let_go()
  expect tab.name_of(singer(:kira)) == "Kira, C5, breathing" and marked(tab) == "A3"
  hold.let_go()
  expect tab.name_of(singer(:caleb)) == "Caleb, A3, easy"
  expect cues_given(tab) == [:breathe(:kira), :cross(:caleb, 57)]
}

// A slip is a tap that slides. Caleb and Dev both begin on C3, nine semitones below A3.
table Touch | semitones: F64 {
  tap       | 0.0
  slip      | 1.0
  drag      | 9.0
}

fn Touch.meaning(self, member: Member) -> Cue {
  if self == :drag { :cross(member, 57) } else { :breathe(member) }
}

test "each of two fingers does what it would alone, even on one singer, unless it's interrupted" {
  set_time_limit(240s)
  (members, order) =
    ([Member.caleb, each(Member.dev, Member.caleb)], each([0, 1][..], [1, 0][..], []))
  tab = conduct()
  tab.resize(844, 390)
  for touches in Touch.all.flat_map(first => Touch.all.map(second => [first, second])) {
    holds = press_both(tab, members)
    for index, touch in touches {
      if touch != :tap { holds[index].move(touch.semitones * semitone(tab)) }
    }

    // A cue that's given twice at once is followed once.
    var meant = List<Cue>()
    for index in order {
      holds[index].let_go()
      cue = touches[index].meaning(members[index])
      if not meant.has(cue) { meant.push(cue) }
    }

    if order.is_empty() { tab.cancel_touch() }
    expect tab.count(css(".held")) == 0 and cues_given(tab) == meant
    tab.click("Conduct again")
  }
}

test "a tap isn't lost to a finger that has missed its singer and is sliding" {
  set_time_limit(120s)
  (tab, place) = (conduct(), css(each("#risers", "#hint")))
  tab.resize(844, 390)
  tab.finger_down(place, 10.0, 10.0)
  tab.finger_move(place, 60.0, 0.0)
  Hand.second_finger.press(tab, :kira).let_go()
  expect tab.name_of(singer(:kira)) == "Kira, C5, breathing"
}

test "a tap isn't lost to the marker of a neighbor who's being dragged" {
  set_time_limit(120s)
  tab = conduct()
  tab.resize(844, 390)
  Hand.finger.press(tab, :caleb).move(12.0)
  (risers, marker) = (tab.bounding_box(css("#risers")), tab.bounding_box(css(".target")))
  tab.finger_down(css("#risers"), marker.x + 6.0 - risers.x, marker.y + 4.0 - risers.y, finger: 2)
  tab.finger_up(finger: 2)
  expect tab.name_of(singer(:boris)) == "Boris, C3, breathing"
}

test "Enter or Space grants a breath, but not the right button, or a press before the start" {
  tab = open_tab("/")
  hold = Hand.mouse.press(tab, :hana)
  hold.move(7.0 * semitone(tab))
  expect tab.count(css(".held")) == 0
  hold.let_go()
  tab.click("Begin")
  tab.right_click(singer(:hana))
  tab.press_in(singer(:ines), "enter")
  tab.press_in(singer(:kira), "space")
  expect cues_given(tab) == [:breathe(:ines), :breathe(:kira)]
}

test "the keys pick, move and rest a singer" {
  tab = conduct()
  for key in ["shift+c", "left", "down", "down", "a", "right", "up"] { tab.press(key) }
  expect tab.name_of(singer(:abe)) == "Abe, F2, breathing"
  expect tab.name_of(singer(:boris)) == "Boris, F2, easy"
  expect tab.name_of(singer(:caleb)) == "Caleb, A3, easy"
}

test "a singer's mouth is on their string, and their rail ends where their range does" {
  tab = conduct()
  wait(1s)
  strings = tab.bounding_boxes(css(".string .note")).map(box => box.y + box.height / 2.0)
  mouth = tab.bounding_box(css("#singer-ines .mouth"))
  rail = tab.bounding_box(css(".column:has(#singer-ines) .rail"))
  expect (mouth.y + mouth.height / 2.0 - strings[3]).abs() < 3.0
  expect (rail.y + rail.height - strings[2]).abs() < 3.0
}
