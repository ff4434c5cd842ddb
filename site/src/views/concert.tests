import test_tabs { css, wait }
import ../helpers { conduct, singer }
import ../rules/members { Member }

with test_tabs

test "a hint names a singer, and rings them and the note to go to" {
  tab = conduct()
  expect tab.is_visible("Hana is running low, and can be spared. Click for a breath.")
  expect tab.count(css(".hint ~ #singer-hana")) == 1 and tab.count(css(".hint")) == 1
  tab.press("a")
  expect tab.is_visible("F2 is missing! Drag Boris to it.")
  expect tab.count(css(".destination ~ #singer-boris")) == 1
  expect tab.attribute(css(".destination"), "style")
    == tab.attribute(css(".string.broken"), "style")
}

test "a hint asks for cover when a singer who's low on air is alone on their note" {
  tab = conduct()
  for member in [Member.ines, Member.june] { tab.press_in(singer(member), "up") }
  wait(2s)
  expect tab.texts(css("#hint")) == ["Hana needs cover before breathing. Drag Lucia to F4."]
}

test "hints can be turned off, and stay off" {
  tab = conduct()
  tab.click("Hints")
  expect tab.count(css(".hint")) == 0
  tab.reload()
  expect not tab.is_checked("Hints")
}
