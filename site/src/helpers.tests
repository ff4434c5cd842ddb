import json
import test_tabs { BrowserTab, css, open_tab }
import ./audio/hearing { Hearing }
import ./audio/speakers { Speakers }
import ./rules/members { Member }
import ./rules/samples { written }
import ./rules/shelf { Shelf }

// Opens the page, with few frames so that waiting is quick, and begins Evensong.
pub fn conduct() -> BrowserTab {
  tab = open_tab("/")
  tab.set_frame_rate(5)
  tab.click("Begin")
  tab
}

// Opens the page with these titles and chords saved, and the first of them chosen.
pub fn open_with(pieces: [(Str, Str)]) -> BrowserTab {
  var shelf = Shelf()
  for (title, chords) in pieces { _ = shelf.add(written(title, chords)) }
  tab = open_tab("/")
  tab.set_frame_rate(5)
  tab.store(:local, "pieces", json.encode(shelf))
  tab.click(css("#saved-1"))
  tab
}

// The notes of the singers, from Abe to Lucia.
pub fn seats(tab: BrowserTab) -> Text {
  Member.all.map(member => "{tab.name_of(singer(member)).split_text(", ").list()[1]}").join(" ")
}

pub data FakeSpeakers {}

pub FakeSpeakers is Speakers {
  fn wake(self) {}

  fn play(self, _hearing: Hearing, _knocks_due: Int) {}
}

pub fn heard() -> Hearing { Speakers.play.calls.last()?.args.hearing else :silence }

pub fn knocks_due() -> Int { Speakers.play.calls.last()?.args.knocks_due else 0 }

pub fn singer(member: Member) -> Text { css("#singer-{member.name}") }
