import test_tabs { BrowserTab, css, open_tab }
import ./rules/members { Member }

// Opens the page, with one frame for each tick, and begins Evensong.
pub fn conduct() -> BrowserTab {
  tab = open_tab("/")
  tab.set_frame_rate(20)
  tab.click("Begin")
  tab
}

pub fn singer(member: Member) -> Text { css("#singer-{member.name}") }
