import test_tabs { BrowserTab, css, open_tab, wait }
import ../audio/speakers { Speakers }
import ../helpers { FakeSpeakers, heard, knocks_due, open_with, seats }
import ../rules/singer { Sound }
import ../rules/samples { amen, thunder }

with test_tabs, Speakers = FakeSpeakers {}

fn listed(tab: BrowserTab) -> List<Text> { tab.texts(css("#faults li")) }

test "a copy of the chosen piece is saved as a fourth card, and seated evenly" {
  tab = open_tab("/")
  for button in [css("#piece-vault"), "Write your own"] { tab.click(button) }
  expect tab.value("Chords").starts_with("Gm9: G2 D3 - B♭3 D4 F4 A4 D5 mp\nGm11: ")
  expect tab.texts(css("aside dl div"))[2] == "Caleb F♯2 to C4"
  for button in ["Cancel", css("#piece-evensong"), "Write your own", "Save"] { tab.click(button) }
  expect tab.texts(css(".piece strong")) == ["Evensong", "Aurora", "The Great Vault", "My piece"]
  expect seats(tab) == "F2 F2 C3 C3 A3 A3 A3 F4 F4 F4 C5 C5"
  tab.click(css("#piece-evensong"))
  expect seats(tab) == "F2 C3 C3 C3 A3 A3 A3 F4 F4 F4 C5 C5"
}

test "faults are listed as they're typed, and the text stays but can't be saved" {
  tab = open_tab("/")
  tab.click("Write your own")
  miswritten = amen.replace("A3", "H3").replace(" mp", "")
  tab.type("Chords", miswritten)
  tab.type("Title", "")
  expect listed(tab) == [
    "It needs a title.",
    "Line 1: “H3” isn't a note, such as C4, F#2 or Bb3.",
    "Line 2: It ends with “D5”, and not with a loudness: p, mp, mf, f, ff or fff.",
  ]
  tab.press_in("Title", "enter")
  expect tab.is_disabled("Save") and tab.value("Chords") == miswritten
  tab.type("Title", "Amen")
  tab.type("Chords", amen)
  expect listed(tab) == []
  tab.click("Save")
  expect tab.texts(css(".saved strong")) == ["Amen"]
}

test "all six loudnesses are given beside the text, and in the reason for a bad one" {
  (tab, word) = (open_tab("/"), each("ffff", "FFF", "pp"))
  tab.click("Write your own")
  expect tab.has_text(css("aside"), "a loudness: p, mp, mf, f, ff or fff.")
  tab.type("Chords", thunder.replace("fff", word))
  expect listed(tab)
    == ["Line 1: It ends with “{word}”, and not with a loudness: p, mp, mf, f, ff or fff."]
  expect tab.is_disabled("Save")
  tab.type("Chords", thunder)
  expect listed(tab) == [] and not tab.is_disabled("Save")
}

test "a thirteenth piece is refused with a reason, but one of the twelve can be edited" {
  titles = List.filled_by(12, index => "Op. {index + 1}")
  tab = open_with(titles.map(name => (name[..], amen)))
  tab.click("Write your own")
  expect listed(tab) == ["You have 12 pieces saved, which is the most. Delete one to make room."]
  expect tab.is_disabled("Save")
  for button in ["Cancel", "Edit Op. 12"] { tab.click(button) }
  tab.type("Title", "Last")
  tab.click("Save")
  expect tab.texts(css(".saved strong")) == titles[..11] + ["Last"]
}

test "an edit is saved as a new piece if another tab has deleted the old one" {
  tab = open_with([("Amen", amen)])
  tab.click("Edit Amen")
  other = open_tab("/")
  for button in ["Delete Amen", "Delete"] { other.click(button) }
  tab.click("Save")
  expect other.texts(css(".saved strong")) == ["Amen"]
}

test "the text stays if the browser won't save it, and saving again adds it once" {
  tab = open_tab("/")
  tab.click("Write your own")
  tab.type("Chords", amen)
  tab.set_storage_full(true)
  tab.click("Save")
  expect tab.value("Chords") == amen
  tab.set_storage_full(false)
  tab.click("Save")
  expect open_tab("/").texts(css(".saved strong")) == ["My piece"]
}

test "the text outlasts a link that's opened while it's being written" {
  set_time_limit(120s)
  tab = open_tab("/")
  tab.click("Write your own")
  tab.type("Chords", amen)
  tab.visit("/#aurora-20")
  tab.click("Pieces")
  expect tab.value("Chords") == amen
}

test "a piece can be written with the keys alone, which don't conduct meanwhile" {
  tab = open_tab("/")
  tab.press_in("Write your own", "enter")
  expect tab.is_focused("Title")
  for key in ["end", "space", "shift+a", "p", "tab"] { tab.press(key) }
  expect tab.value("Title") == "My piece Ap" and tab.is_focused("Chords")
  for key in ["tab", "enter"] { tab.press(key) }
  expect tab.is_focused("Listen to F, line 1") and heard().sounds().size == 12
  for _ in 0..8 { tab.press("tab") }
  expect tab.is_focused("Save")
  tab.press("enter")
  expect tab.is_focused("Begin") and tab.texts(css(".saved strong")) == ["My piece Ap"]
}

test "a good chord is sung for two seconds while another is bad, and nothing is recorded" {
  tab = open_with([("Amen", amen)])
  tab.store(:local, "latest", `"begin-evensong-40-end"`)
  before = ["pieces", "bests", "latest"].map(key => tab.stored(:local, key))
  tab.click("Edit Amen")
  tab.type("Chords", amen.replace("A3", "H3"))
  expect tab.count(css(".listens button")) == 1 and tab.texts(css(".numbers .bad")) == ["1"]
  tab.click("Listen to G/D, line 2")
  wait(1.95s)
  sounds = [50, 59, 67, 74].flat_map(pitch => List.filled(3, Sound.tone(pitch, 0)))
  expect heard() == :listen(sounds, :mp) and Speakers.wake.calls.size == 1
  wait(0.1s)
  expect heard() == :silence and knocks_due() == 0
  expect ["pieces", "bests", "latest"].map(key => tab.stored(:local, key)) == before
}

test "a chord is fff for the two seconds of Listen, in a performance and in its replay" {
  set_time_limit(120s)
  tab = open_with([("Thunder", thunder)])
  for button in ["Edit Thunder", "Listen to G, line 1"] { tab.click(button) }
  wait(1.95s)
  sounds = [43, 55, 62, 71].flat_map(pitch => List.filled(3, Sound.tone(pitch, 0)))
  expect heard() == :listen(sounds, :fff)
  wait(0.1s)
  expect heard() == :silence and knocks_due() == 0
  for (stop, start) in [("Cancel", "Begin"), ("Finish", "Hear it again")] {
    for button in [stop, start] { tab.click(button) }
    wait(0.6s)
    expect heard() == :choir(sounds, :fff, []) and knocks_due() == 0
    wait(0.6s)
  }
}

test "a second Listen takes over for two seconds of its own, and a performance takes over at once" {
  tab = open_with([("Amen", amen)])
  for button in ["Edit Amen", "Listen to G/D, line 2"] { tab.click(button) }
  wait(1.5s)
  tab.click("Listen to D, line 1")
  wait(1.5s)
  expect heard().sounds()[3] == :tone(57, 0)
  for button in ["Cancel", css("#piece-evensong"), "Begin"] { tab.click(button) }
  expect heard().sounds()[3] == :tone(48, 0)
  tab.click("Pause")
  expect heard() == :silence and knocks_due() == 0
}
