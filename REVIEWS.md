# Reviews

## 2027-01-08, at 0c44bc1

Two bugs were found. Neither is in the brief's rules of range, breath, wholeness and warning.

### Bugs

**1. A singer who's dropped on the lit string a semitone away takes a breath, and doesn't cross.**

- Input: write and begin a piece with this line twice, in a window of 1920 by 1080. Drag Emil 14 pixels up from B3, which is three quarters of the way to C4, and let go.

      Cmaj7: C3 G3 B3 C4 E4 G4 p

- Right answer: he sings C4. README.md says that a drag moves a singer to another string, and while he's held, the white marker lies on C4.
- What it did: he stayed on B3 and breathed in, so C4 got no cover and B3 lost a voice for two seconds. A drag of 17 pixels crosses. The same happens with 21 pixels at 2560 by 1440, 17 at 820 by 1180, and 11 at 390 by 800. This isn't the short slide that the owner accepted, in which a tap counts as a drag.

**2. "Listen" starts at the last chord's loudness, so ff sounds louder than the fff before it.**

- Input: type these in the editor. Press "Listen" on line 1, and on line 2 as the first ends or a little sooner, as anyone would to compare them.

      A: G2 G3 D4 B4 fff
      B: G2 G3 D4 B4 ff

- Right answer: the first is louder. The ticket says that fff is louder than ff in "Listen" (case 4), and README.md that each "Listen" has a fresh choir.
- What it did: with the presses 1.5 s apart, ff was louder by 1.1 dB on average in Chromium's output. With them 2 s apart it was louder by 0.5 dB, and by 2.5 dB over each one's first second. Voices beat, so single tries vary: ff won 8 of those 10, and 48 of 60 on the synthesizer alone. A p chord straight after fff was as loud as the fff over its first second. With four seconds of silence between them, fff is rightly louder than ff, by 1.9 dB.

### For the owner to decide

- **Should saving warn when another tab has changed the piece?** Open "Edit" on one piece in two tabs. Add a chord in the second and save, and then change only the title in the first and save. The added chord is gone, and nothing says so.
- **Should two thumbs work at once?** At 844 by 390 with emulated touch, if a tap on Kira begins before one on Caleb has ended, neither breathes. A tap on one singer while another is being dragged is lost too.
- **Should a performance that passes an hour keep its first hour?** Thunder, paused at 58:54, was saved. Carried on to 60:34 and finished, it had no "Copy link" and no "Hear your last", so the copy from the pause was gone too, and the page didn't say why. Its best was kept. The owner has already chosen to leave the hour's limit as it is.

### What was tried, and held

All of it was on the built page in Chromium, but for the warnings. Nobody listened.

- The proved rules, against a separately written model: 3,200 random chords for singability, and 300 random pieces with random cues, opened as links. Every figure and listed hole agreed, as did each singer's note and state at nine moments of each. No gasp had less than 3.4 s of warning.
- The hiss of 253 warnings on the synthesizer, in four untouched pieces with fff. The weakest was 5.5 times, where README.md promises three.
- Thunder left untouched, "Watch it done" in eight pieces, an hour conducted by the hints, and an hour-long link, which opened in 0.9 s.
- A link cut at every character, links with absurd numbers, one opened twice or in the middle of a performance or an edit, and Back.
- A reload and a closed tab while conducting, editing and deleting from a second tab, a thirteenth piece, a saved piece altered by hand, and storage that's full or blocked.
- Odd text in the editor, a paste of 5,000 lines, the keys, and the widest names on three phone sizes.
