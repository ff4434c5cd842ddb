import test_tabs { becomes_true, css, open_tab, wait }
import ./helpers { FakeSpeakers, conduct, heard, knocks_due, singer }

with test_tabs, Speakers = FakeSpeakers {}

test "a click grants a breath, which fills the robe" {
  tab = conduct()
  expect tab.attribute(css("#singer-hana .air"), "height") == "20.6"
  tab.click(singer(:hana))
  expect tab.name_of(singer(:hana)) == "Hana, F4, breathing"
  expect tab.count(css(".broken")) == 0
  wait(2.1s)
  expect tab.name_of(singer(:hana)) == "Hana, F4, easy"
  expect ((tab.attribute(css("#singer-hana .air"), "height") else "").to_float() else 0.0) > 42.7
}

test "a lone singer's breath breaks their string" {
  tab = conduct()
  expect tab.texts(css(".string .note")) == ["F2", "C3", "A3", "F4", "C5"]
  tab.click(singer(:abe))
  expect tab.texts(css(".string.broken")) == ["F2"]
  expect heard().sounds()[..2] == [:breath, :tone(48, 0)]
  wait(0.2s)
  expect knocks_due() == 1
}

// C, A and F are none, three and eleven fifths above C.
test "the window lights a petal for each note that's being sung" {
  tab = conduct()
  expect [0, 90, 330].all(angle => tab.count(css(".lit[transform='rotate({angle})']")) == 1)
  expect tab.count(css(".petal.lit")) == 3
  for key in ["e", "f", "g"] { tab.press(key) }
  expect tab.count(css(".petal.lit")) == 2
}

// Hana begins with 57,600 and spends 170 a tick, and then 165 on the E.
test "a singer who's left alone looks and sounds tired, and then gasps" {
  tab = conduct()
  wait(8.5s)
  expect tab.name_of(singer(:hana)) == "Hana, F4, tired"
  expect heard().sounds()[7] is :tone(65, 40..=45)
  wait(9s)
  expect tab.name_of(singer(:hana)) == "Hana, E4, gasping"
  expect heard().sounds()[7] == :gasp
}

test "a slow page still gives the speakers the start of a warning, and does so again in a replay" {
  set_time_limit(120s)
  tab = conduct()
  tab.set_frame_rate(1)
  for buttons in [["Finish", "Hear it again"][..], []] {
    expect becomes_true(40s, () => heard().sounds()[7].mood() == :tired)
    expect tab.name_of(singer(:hana)) == "Hana, F4, tired" and heard() is :choir(_, _, [])
    wait(2s)
    expect heard() is :choir(_, _, [:hana])

    // The replay would otherwise have ended, and fallen silent, at that very tick.
    wait(1s)
    for button in buttons { tab.click(button) }
  }
}

test "a change is announced beside its string" {
  set_time_limit(120s)
  tab = conduct()
  expect tab.count(css(".coming")) == 0
  wait(5s)
  expect tab.texts(css(".coming")) == ["↓ E4"]
  wait(20s)
  expect tab.texts(css(".coming")) == ["↑ G2", "↑ B♭3", "A4 needs a voice", "↑ D5"]
}

test "leaving the tab pauses the choir, which takes no cues until it's resumed" {
  tab = conduct()
  tab.hide()
  tab.show()
  wait(30s)
  expect tab.is_disabled(singer(:hana)) and heard() == :silence
  tab.press("h")
  tab.click("Resume")
  expect tab.is_enabled(singer(:hana)) and tab.name_of(singer(:hana)) == "Hana, F4, easy"
}

test "the choir waits while the help is read" {
  tab = conduct()
  tab.click("How to conduct")
  tab.press("p")
  wait(30s)
  tab.click("Got it")
  tab.click("Carry on")
  expect tab.name_of(singer(:hana)) == "Hana, F4, easy" and heard().sounds().size == 12
}

test "each screen fits a phone, and the list of holes isn't cut off" {
  tab = open_tab("/#evensong-100-20a48")
  tab.resize(each(320, 390, 1280), 760)
  expect tab.texts(css("tbody tr:has(button)")) == ["0:01 F2 4.0 s Abe crossed away"]
  expect tab.bounding_box(css("table")).width <= tab.bounding_box(css(".holes")).width
  for button in ["Pieces", "Begin", "Pause"] {
    expect not tab.overflows_horizontally(css("html"))
    tab.click(button)
  }
}

test "a page that stalls slows the music, and doesn't skip ahead" {
  tab = conduct()
  tab.set_frame_rate(1)
  wait(10s)
  expect tab.texts(css("#unbroken")) == ["0:02"]
}

test "nothing that's pressed at random breaks the page" {
  set_time_limit(120s)
  tab = open_tab("/#aurora-300-20a-0b")
  tab.set_frame_rate(5)
  tab.run_random_steps(60)
}
