// Nothing that has to be read or conducted is cut off.
import test_tabs { BoundingBox, BrowserTab, css, open_tab, wait }
import ../helpers { conduct }

with test_tabs

// This is 49:11 of Aurora, with seven holes.
const long_link: Str = embed "golden/long-link.txt"

fn is_inside(box: BoundingBox, frame: BoundingBox) -> Bool {
  frame.x <= box.x
    and box.x + box.width <= frame.x + frame.width
    and frame.y <= box.y
    and box.y + box.height <= frame.y + frame.height
}

test "on a phone held sideways, Abe and the hint are in view" {
  tab = conduct()
  tab.resize(844, 390)
  wait(1s)
  screen = BoundingBox { x: 0.0, y: 0.0, width: 844.0, height: 390.0 }
  expect tab.bounding_boxes(css("#singer-abe > *, #hint")).filter(box => not is_inside(box, screen))
    == []
}

test "the times of a long performance's holes aren't cut off" {
  set_time_limit(240s)
  tab = open_tab("/{long_link}")
  expect tab.texts(css("td:has(button)"))[1] == "11:40"
  expect not tab.overflows_horizontally(css("td"))
}

test "the headings of a long performance aren't cut off" {
  set_time_limit(240s)
  tab = open_tab("/{long_link}")
  expect not tab.overflows_horizontally(css(".headings span"))
}
