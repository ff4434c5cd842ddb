import test_tabs { css, open_tab, wait }
import ./audio/speakers { Speakers }
import ./helpers { FakeSpeakers, open_with, seats, singer }
import ./rules/samples { amen, cadence }

with test_tabs, Speakers = FakeSpeakers {}

test "Amen is conducted and reviewed in its own spelling, and its card keeps its best" {
  set_time_limit(240s)
  tab = open_with([("Amen", amen)])
  tab.click("Begin")
  expect seats(tab) == "D3 D3 D3 A3 A3 A3 F♯4 F♯4 F♯4 D5 D5 D5"
  wait(19.6s)
  expect tab.is_visible("Round 1") and tab.texts(css("li[aria-current]")) == ["G/D"]
  wait(0.8s)
  expect tab.is_visible("Round 2")
    and tab.texts(css("li[aria-current], #loudness")) == ["D", "gentle"]
  wait(135s)
  expect tab.texts(css("hgroup > *")) == ["The chord fell apart", "Amen, 2:32"]
  expect tab.texts(css(".figures dd")) == ["1:19", "93%", "10", "119"]
  expect tab.texts(css("tbody tr:has(button)"))[..2]
    == ["1:19 G4 0.2 s Greta gasped", "1:20 F♯4 0.6 s Greta gasped"]
  expect open_tab("/").texts(css(".piece small"))
    == ["Gentle", "Restless", "Perilous", "Yours · best 1:19"]
}

test "a note that enters is dashed for six seconds first, and can be taken up" {
  set_time_limit(120s)
  tab = open_with([("Cadence", cadence)])
  tab.click("Begin")
  wait(3.8s)
  expect tab.count(css(".entering")) == 0
  wait(0.6s)
  expect tab.texts(css(".entering .note")) == ["B♭4"]
  tab.press_in(singer(:kira), "down")
  expect tab.name_of(singer(:kira)) == "Kira, B♭4, easy"
  wait(17s)
  expect seats(tab) == "F2 F2 A3 A3 A3 A3 F4 F4 F4 C5 C5 C5"
  expect tab.texts(css("#grace")) == ["10.0 s"]
}

test "of two identical pieces, only the chosen one gets the best" {
  set_time_limit(120s)
  tab = open_with([("Amen", amen), ("Amen", amen)])
  for button in [css("#saved-2"), "Begin"] { tab.click(button) }
  wait(1s)
  for button in ["Finish", "Pieces", "Hear your last", "Conduct again"] { tab.click(button) }
  wait(2s)
  for button in ["Finish", "Pieces"] { tab.click(button) }
  expect tab.texts(css(".saved small")) == ["Yours", "Yours · best 0:02"]
  expect tab.texts(css(".piece[aria-pressed=true] small")) == ["Yours · best 0:02"]
}

test "a star takes 80 seconds, however short the round" {
  tab = open_with([("Amen", amen)])
  saved = tab.stored(:local, "pieces") else ""
  for (ticks, line) in [(1599, "Yours · best 1:19"), (1600, "Yours · best 1:20 ★")] {
    tab.store(:local, "pieces", saved.replace(`"best":0`, "\"best\":{ticks}"))
    expect tab.texts(css(".saved small")) == [line]
  }
}

test "a piece is deleted only after a question, and no tab leaves it chosen" {
  tab = open_with([("Amen", amen), ("Cadence", cadence)])
  other = open_tab("/")
  other.click(css("#saved-1"))
  for button in ["Delete Amen", "Cancel"] { tab.click(button) }
  expect tab.texts(css(".piece[aria-pressed=true] strong")) == ["Amen"]
  for button in ["Delete Amen", "Delete"] { tab.click(button) }
  for each_tab in [tab, other] {
    expect each_tab.texts(css(".saved strong")) == ["Cadence"]
    expect each_tab.texts(css(".piece[aria-pressed=true] strong")) == ["Evensong"]
  }
}

test "a piece that another tab deletes is sung to its end, and doesn't come back" {
  set_time_limit(120s)
  tab = open_with([("Amen", amen)])
  other = open_tab("/")
  tab.click("Begin")
  for button in ["Delete Amen", "Delete"] { other.click(button) }
  wait(1s)
  tab.click("Finish")
  expect tab.texts(css("hgroup p")) == ["Amen, 0:01"]
  tab.click("Pieces")
  expect tab.texts(css(".piece strong")) == ["Evensong", "Aurora", "The Great Vault"]
}

test "another tab's edit changes the first screen, but not a performance or whose best it is" {
  set_time_limit(120s)
  tab = open_with([("Amen", amen)])
  other = open_tab("/")
  tab.click("Begin")
  other.click("Edit Amen")
  other.type("Chords", amen.replace("F#4", "Gb4"))
  other.click("Save")
  wait(1s)
  for button in ["Finish", "Conduct again"] { tab.click(button) }
  wait(2s)
  expect tab.texts(css(".note")) == ["D3", "A3", "F♯4", "D5"]
  for button in ["Finish", "Pieces"] { tab.click(button) }
  expect tab.texts(css(".note")) == ["D3", "A3", "G♭4", "D5"]
  expect tab.texts(css(".piece[aria-pressed=true] small")) == ["Yours · best 0:02"]
}

test "a ring of more than eight shows the present chord, and the seven after it" {
  set_time_limit(120s)
  tab = open_with([("Nine", List.filled_by(9, index => "{index + 1}: C3 E4 p").join("\n"))])
  tab.click("Begin")
  wait(21s)
  expect tab.texts(css("ol li")) == ["3", "4", "5", "6", "7", "8", "9", "1"]
  expect tab.texts(css("li[aria-current]")) == ["3"]
}

test "nothing that's pressed or typed at random breaks the cards or the editor" {
  set_time_limit(120s)
  tab = open_with([("Amen", amen), ("Cadence", cadence)])
  for button in each<List<Text>>([], ["Edit Amen"]) { tab.click(button) }
  tab.run_random_steps(40)
}
