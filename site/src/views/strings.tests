import test_tabs { BrowserTab, css, wait }
import ../helpers { open_with, seats, singer }
import ../rules/members { Member }
import ../rules/samples { Sample, ending, ninth }

fn six_seconds_into(title: Str, chords: Str) -> BrowserTab {
  tab = open_with([(title, chords)])
  tab.set_frame_rate(10)
  tab.click("Begin")
  tab.resize(1280, 800)
  wait(6s)
  tab
}

test "a note that nobody can meet is named once, and is said to come after the change"
    with test_tabs {
  set_time_limit(120s)
  tab = six_seconds_into("Ninth", ninth)
  expect tab.texts(css(".note")) == ["F2", "C3", "A3", "F4"]
  expect tab.texts(css(".coming")) == ["F4 after the change", "↑ G4"]
  labels = tab.bounding_boxes(css(".coming"))
  expect not labels[0].overlaps(labels[1])

  wait(4.5s)
  expect seats(tab).ends_with("A3 G4 G4 G4 G4")
  tab.press_in(singer(:june), "down")
  wait(1s)
  tab.click("Finish")
  expect tab.texts(css("tbody tr:has(button)")) == ["0:10 F4 0.5 s Nobody took it up"]
}

test "a note that someone can meet needs a voice until they're sent" with test_tabs {
  set_time_limit(120s)
  tab = six_seconds_into("Ninth", ninth.replace("G4", "C5"))
  expect tab.texts(css(".note")) == ["F2", "C3", "A3", "F4"]
  expect tab.texts(css(".coming")) == ["F4 needs a voice", "↑ C5"]
  tab.press_in(singer(:greta), "up")
  expect tab.texts(css(".coming")) == ["+ F4", "↑ C5"]
  wait(5s)
  tab.click("Finish")
  expect tab.texts(css("hgroup > *")) == ["Whole, as far as it went", "Ninth, 0:11"]
}

test "a part that's about to rest ends, and its singers take the nearest note" with test_tabs {
  set_time_limit(120s)
  tab = six_seconds_into("Ending", ending)
  expect tab.texts(css(".string")) == ["C3 ↓ F2", "G3 ↑ A3", "E4 ↑ F4", "B♭4 ends", "C5"]
  movers = [Member.ines, Member.june]
  expect movers.all(member => tab.name_of(singer(member)).contains("B♭4"))
  wait(4.5s)
  expect movers.all(member => tab.name_of(singer(member)).contains("C5"))
  expect tab.count(css(".broken")) == 0 and tab.texts(css("#grace")) == ["10.0 s"]
}

// Who has which note is found by singing through the change.
fn notes_after_change(take choir: Choir) -> List<Pitch> {
  choir.advance()
  choir.singers.map(singer => singer.pitch)
}

// Every note that someone has after the change, if one singer is first sent anywhere at all.
fn notes_within_one_cue(choir: Choir) -> Set<Pitch> {
  var found = Set<Pitch>()
  for member in Member.all {
    for pitch in member.lowest..=member.highest {
      var tried = copy choir
      if not tried.follow(:cross(member, pitch)) { continue }
      found.add(notes_after_change(tried)[Int(member)])
    }
  }

  found
}

test "in any piece, each note is named once, and needs a voice just when a cue would give it one" (
  sample: Sample,
  steps: List<(Member, Bool)>,
) {
  set_time_limit(120s)
  var choir = Choir(sample.piece())
  for change in 0..choir.piece.chords().size {
    while choir.tick < 200 * change + 199 { choir.advance() }
    if steps.get(change) is some((member, is_up)) and choir.step(member, is_up) is some(cue) {
      expect choir.follow(cue)
    }

    (had, possible) = (notes_after_change(choir), notes_within_one_cue(choir))
    for coming in choir.next_chord().notes() {
      expect choir.needs_voice(coming) == (possible.has(coming) and not had.has(coming))
    }

    named = strings_of(choir).filter(string => string.is_named).map(string => string.pitch)
    expect named.sorted() == choir.piece.open_notes(choir.tick).sorted()
  }
}
