import test_tabs { BrowserTab, css, open_tab }
import ./audio/speakers { Speakers }
import ./audio/synth { Hearing }
import ./rules/members { Member }

// Opens the page, with few frames so that waiting is quick, and begins Evensong.
pub fn conduct() -> BrowserTab {
  tab = open_tab("/")
  tab.set_frame_rate(5)
  tab.click("Begin")
  tab
}

pub data FakeSpeakers {}

pub FakeSpeakers is Speakers {
  fn wake(self) {}

  fn play(self, _hearing: Hearing) {}
}

pub fn heard() -> Hearing { Speakers.play.calls.last()?.args.hearing else Hearing {} }

pub fn singer(member: Member) -> Text { css("#singer-{member.name}") }
