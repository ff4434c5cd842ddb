import test_tabs { css, open_tab }

with test_tabs

test "the help opens at its heading on a short screen, and does so again after it has been read" {
  set_time_limit(120s)
  tab = open_tab("/")
  for (width, height) in [(844, 390), (375, 667), (320, 568)] {
    tab.resize(width, height)
    for way_out in ["Got it", "escape", "enter"] {
      tab.click("How to conduct")
      (frame, heading) = (tab.bounding_box(css("dialog")), tab.bounding_box(css("dialog h2")))
      expect 0.0 <= frame.y < heading.y
      tab.scroll_by(css("dialog"), 0.0, 1000.0)
      expect tab.bounding_box(css("dialog h2")).y < heading.y
      if way_out == "Got it" { tab.click(way_out) } else { tab.press(way_out) }
      expect tab.count(css("dialog")) == 0
    }
  }
}
