// Nothing that has to be read or conducted is cut off.
import test_tabs { BoundingBox, BrowserTab, css, open_tab, wait }
import ../helpers { conduct, open_with, singer }
import ../rules/coach { take_advice }
import ../rules/link
import ../rules/pieces { Piece }
import ../rules/samples { own, thirteenth, thunder }

with test_tabs

// This is 49:11 of Aurora, with seven holes.
const long_link: Str = embed "golden/long-link.txt"

fn is_inside(box: BoundingBox, frame: BoundingBox) -> Bool {
  frame.x <= box.x
    and box.x + box.width <= frame.x + frame.width
    and frame.y <= box.y
    and box.y + box.height <= frame.y + frame.height
}

// Resizes the window, and gives its box.
fn resize_screen(tab: BrowserTab, width: Int, height: Int) -> BoundingBox {
  tab.resize(width, height)
  BoundingBox { x: 0.0, y: 0.0, width: F64(width), height: F64(height) }
}

test "on a phone held sideways, Abe and the hint are in view" {
  tab = conduct()
  screen = resize_screen(tab, 844, 390)
  wait(1s)
  expect tab.bounding_boxes(css("#singer-abe > *, #hint")).filter(box => not is_inside(box, screen))
    == []
}

test "the times of a long performance's holes aren't cut off" {
  set_time_limit(240s)
  tab = open_tab("/{long_link}")
  expect tab.texts(css("td:has(button)"))[1] == "11:40"
  for width in [1280, 390] {
    tab.resize(width, 800)
    expect not tab.overflows_horizontally(css("td"))
    expect is_inside(tab.bounding_box(css("thead tr")), tab.bounding_box(css(".holes")))
  }
}

test "the headings of a long performance aren't cut off" {
  set_time_limit(240s)
  tab = open_tab("/{long_link}")
  expect not tab.overflows_horizontally(css(".headings span"))
  expect tab.texts(css(".headings span")) == List.filled_by(12, index => "Round {3 * index + 1}")

  // Round 10 begins at 12:00.
  (roll, tenth) = (tab.bounding_box(css(".roll")), tab.bounding_box(css("span", text: "Round 10")))
  expect (tenth.x - roll.x - roll.width * 720.0 / 2951.0).abs() < 1.0
}

test "on any screen, all that a conductor needs is in view, with singers at the ends of the range" {
  set_time_limit(120s)
  (width, height) = each((844, 390), (844, 300), (568, 320), (1280, 470), (320, 568), (1280, 800))
  tab = conduct()

  // The line is at its longest when it has no advice to give.
  tab.click("Hints")
  screen = resize_screen(tab, width, height)
  (stage, risers) = (tab.bounding_box(css(".stage")), tab.bounding_box(css("#risers")))
  needs = tab.bounding_boxes(css("header button, .podium, .stage, #hint, footer label"))
  expect needs.filter(box => not is_inside(box, screen)) == []
  expect needs.all(box => needs.count(other => other.overlaps(box)) == 1)
  for (member, y) in [(Member.abe, risers.height + 40.0), (Member.lucia, -20.0)] {
    tab.hover(singer(member))
    tab.pointer_down()
    tab.point_at(css("#risers"), 0.0, y)
    expect tab.bounding_boxes(css(".singer > *")).filter(box => not is_inside(box, stage)) == []
    tab.pointer_up()
  }
}

// Everyone breathes in its last tick, so that it has holes to list.
fn coached_link(piece: Piece, length: Int) -> Text {
  var recording = take_advice(piece, length - 1, 5)
  for member in Member.all { _ = recording.give(:breathe(member)) }
  recording.advance()
  link.write(recording)
}

test "a review of any length, on any screen, has headings and times that can be read in full" {
  set_time_limit(240s)
  (piece, length) = each(
    (Piece.evensong, 1),
    (Piece.evensong, 1401),
    (Piece.aurora, 900),
    (Piece.vault, 1600),
    (Piece.vault, 3200),
    (Piece.aurora, 3201),
    (Piece.evensong, 16_100),
  )
  tab = open_tab("/#{coached_link(piece, length)}")
  for width in [320, 390, 600, 844, 1280, 1600] {
    tab.resize(width, 800)
    wait(0.1s)
    expect tab.texts(css(".headings span")).any(text => not text.is_empty())
    expect not tab.overflows_horizontally(css(".headings, .headings span, .data-table, th, td"))
  }
}

test "the singers can be seen on every screen, at any size" {
  set_time_limit(120s)
  tab = open_tab("/#evensong-100-20a")
  for button in ["Pieces", "Begin", "Pause"] {
    for (width, height) in [(390, 760), (844, 390), (1280, 800)] {
      tab.resize(width, height)
      expect tab.bounding_boxes(css(".figure")).count(box => box.width > 25.0) == 12
    }

    tab.click(button)
  }
}

// These crowd both ends and the middle, and parts enter beside and on notes that are being sung.
const clusters = "X: E2 F2 F#2 - B3 C4 - - G5 A5 p\nY: G2 C3 C#3 Bb3 B3 C4 C#4 G5 - G#5 p"

// Nobody can meet G♯4, so it has the widest label that there is.
const widest_notice = "X: F2 C3 A3 - G#4 p\nY: F2 C3 A3 G#4 A4 p"

test "the names of strings that are a semitone apart can all be read" {
  set_time_limit(240s)
  (chords, names) = each((thirteenth.repeat(2), 10), ("{clusters}", 9), ("{widest_notice}", 4))
  tab = open_with([("Crowded", chords)])
  tab.click("Begin")
  wait(4.2s)
  for (width, height) in [(1280, 800), (390, 800), (844, 390), (568, 320), (320, 568)] {
    tab.resize(width, height)
    wait(0.6s)
    stage = tab.bounding_box(css(".stage"))
    labels = tab.bounding_boxes(css(".note, .coming"))
    expect tab.count(css(".note")) == names
    expect labels.filter(box => not is_inside(box, stage)) == []
    expect labels.filter(box => labels.count(other => other.overlaps(box)) > 1) == []
  }
}

const widest = "WWWWWWWWWWWW: G2 D4 ff\n"

test "in a piece of sixteen long names, the singers, the hint and the present chord are in view" {
  set_time_limit(240s)
  (chord, name) = each((thirteenth, "Gm13(no b13)"), (widest, "WWWWWWWWWWWW"))
  tab = open_with([("Long", chord.repeat(16))])
  tab.click("Begin")
  for (width, height) in [(1280, 800), (1100, 800), (390, 800), (844, 390), (320, 568)] {
    screen = resize_screen(tab, width, height)
    needs = tab.bounding_boxes(css(".singer, #hint, li[aria-current], .figures"))
    expect needs.size == 15 and needs.filter(box => not is_inside(box, screen)) == []
    expect tab.texts(css("li[aria-current]")) == [name]
    expect not tab.overflows_horizontally(css("html, ol, li[aria-current]"))
  }
}

test "thunderous can be read in full and covers nothing, beside the shortest name or the widest" {
  set_time_limit(240s)
  tab = open_with([("Thunder", each("{thunder}", widest.replace("ff", "fff").repeat(16)))])
  tab.click("Begin")
  for (width, height) in [(1280, 800), (390, 800), (844, 390), (568, 320), (320, 568)] {
    screen = resize_screen(tab, width, height)
    needs = tab.bounding_boxes(
      css("header > *, li[aria-current], #loudness i, #unbroken, #grace, .stage, #hint")
    )
    singers = tab.bounding_boxes(css(".singer"))
    expect tab.texts(css("#loudness")) == ["thunderous"] and singers.size == 12
    expect (needs + singers).filter(box => not is_inside(box, screen)) == []
    expect needs.filter(box => needs.count(other => other.overlaps(box)) > 1) == []
    expect not tab.overflows_horizontally(css("html, ol, li[aria-current], #loudness"))
  }
}

test "the review of a piece with the widest title and names can be read in full" {
  set_time_limit(240s)
  piece = own("W".repeat(40), widest.repeat(16))
  tab = open_tab("/#{coached_link(piece, 600)}")
  for width in [320, 390, 600, 844, 1280] {
    tab.resize(width, 800)
    wait(0.1s)
    expect tab.texts(css(".headings span")).any(text => not text.is_empty())
    expect not tab.overflows_horizontally(css("html, .headings span"))
  }
}

test "with twelve pieces saved, every card and button can be reached, and the editor fits" {
  set_time_limit(240s)
  (width, height) = each((1280, 800), (390, 800), (844, 390))
  (title, chords) = ("W".repeat(40), thirteenth.repeat(16))
  tab = open_with(List.filled(12, (title[..], chords[..])))
  screen = resize_screen(tab, width, height)
  expect not tab.overflows_horizontally(css("html, .piece"))
  boxes = tab.bounding_boxes(css(".piece, .welcome button, .stage"))
  expect boxes.size == 19 and boxes.all(box => boxes.count(other => other.overlaps(box)) == 1)
  for id in 1..=12 { tab.click(css("#saved-{id}")) }
  tab.click(css("#saved-12 + .tools button:first-child"))
  expect not tab.overflows_horizontally(css("html"))
  for button in ["Listen to Gm13(no b13), line 16", "Save", "Begin"] { tab.click(button) }
  expect tab.bounding_boxes(css(".singer, .podium")).all(box => is_inside(box, screen))
}

test "on any screen, each dialog opens with its beginning in view" {
  set_time_limit(240s)
  title = "W".repeat(40)
  (tab, opener) = (open_with([(title[..], thunder)]), each("Delete {title}", "How to conduct"))
  for (width, height) in [(568, 320), (844, 300), (360, 640), (390, 664), (390, 800), (1280, 800)] {
    tab.resize(width, height)
    tab.click(opener)
    frame = tab.bounding_box(css("dialog"))
    expect frame.y >= 0.0 and is_inside(tab.bounding_boxes(css("dialog h2"))[0], frame)
    tab.press("escape")
  }
}
