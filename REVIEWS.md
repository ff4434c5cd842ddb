# Reviews

## 2027-01-08, at 0c44bc1

Two bugs were found. Neither is in the brief's rules of range, breath, wholeness and warning.

### Bugs

**1. A singer who's dropped on the lit string a semitone away takes a breath, and doesn't cross.**

- Input: write and begin a piece with this line twice, in a window of 1920 by 1080. Drag Emil 14 pixels up from B3, which is three quarters of the way to C4, and let go.

      Cmaj7: C3 G3 B3 C4 E4 G4 p

- Right answer: he sings C4. README.md says that a drag moves a singer to another string, and while he's held, the white marker lies on C4.
- What it did: he stayed on B3 and breathed in, so C4 got no cover and B3 lost a voice for two seconds. A drag of 17 pixels crosses. The same happens with 21 pixels at 2560 by 1440, 17 at 820 by 1180, and 11 at 390 by 800. This isn't the short slide that the owner accepted, in which a tap counts as a drag.

**2. "Listen" starts at the last chord's loudness, so ff sounds louder than the fff before it.**

- Input: type these in the editor. Press "Listen" on line 1, and on line 2 as the first ends or a little sooner, as anyone would to compare them.

      A: G2 G3 D4 B4 fff
      B: G2 G3 D4 B4 ff

- Right answer: the first is louder. The ticket says that fff is louder than ff in "Listen" (case 4), and README.md that each "Listen" has a fresh choir.
- What it did: with the presses 1.5 s apart, ff was louder by 1.1 dB on average in Chromium's output. With them 2 s apart it was louder by 0.5 dB, and by 2.5 dB over each one's first second. Voices beat, so single tries vary: ff won 8 of those 10, and 48 of 60 on the synthesizer alone. A p chord straight after fff was as loud as the fff over its first second. With four seconds of silence between them, fff is rightly louder than ff, by 1.9 dB.

### For the owner to decide

- **Should saving warn when another tab has changed the piece?** Open "Edit" on one piece in two tabs. Add a chord in the second and save, and then change only the title in the first and save. The added chord is gone, and nothing says so.
- **Should two thumbs work at once?** At 844 by 390 with emulated touch, if a tap on Kira begins before one on Caleb has ended, neither breathes. A tap on one singer while another is being dragged is lost too.
- **Should a performance that passes an hour keep its first hour?** Thunder, paused at 58:54, was saved. Carried on to 60:34 and finished, it had no "Copy link" and no "Hear your last", so the copy from the pause was gone too, and the page didn't say why. Its best was kept. The owner has already chosen to leave the hour's limit as it is.

### What was tried, and held

All of it was on the built page in Chromium, but for the warnings. Nobody listened.

- The proved rules, against a separately written model: 3,200 random chords for singability, and 300 random pieces with random cues, opened as links. Every figure and listed hole agreed, as did each singer's note and state at nine moments of each. No gasp had less than 3.4 s of warning.
- The hiss of 253 warnings on the synthesizer, in four untouched pieces with fff. The weakest was 5.5 times, where README.md promises three.
- Thunder left untouched, "Watch it done" in eight pieces, an hour conducted by the hints, and an hour-long link, which opened in 0.9 s.
- A link cut at every character, links with absurd numbers, one opened twice or in the middle of a performance or an edit, and Back.
- A reload and a closed tab while conducting, editing and deleting from a second tab, a thirteenth piece, a saved piece altered by hand, and storage that's full or blocked.
- Odd text in the editor, a paste of 5,000 lines, the keys, and the widest names on three phone sizes.

## 2027-01-08, a second look, at a2297f2

This looked where the review above didn't. It found one small bug, and none in the brief's rules. The code hasn't changed, so the two bugs above are still open.

### Bugs

**1. On a short screen, "How to conduct" opens at its end.**

- Input: open the page at 844 by 390, and tap "How to conduct".
- Right answer: it opens at its heading. Its first paragraphs are the ones that give the aim, the click and the drag, and it's written to be read from the top.
- What it did: it opened scrolled to the bottom, by 336 of its 686 pixels. The first line in view is "Watch the strings' ends", which looks like the beginning, and only the scroll bar shows that there's more. The heading, "Keep a voice on every string", "Click a singer" and "Listen for a breathy, flat voice" are all out of sight. It also opens at its end at 568 by 320, 320 by 568, 360 by 640, 375 by 667 and 390 by 664. At 390 by 800 and 1280 by 800 it all fits.

### For the owner to decide

- **Should unsaved chords outlast a reload?** Type in "Write your own", or add a chord in "Edit", and reload. The text is gone, and nothing asks first. A performance does outlast a reload.
- **Should the sound be tried again if it fails to load?** The synthesizer's script isn't fetched until the first sound. I failed that one request at "Begin", as a dropped connection would, and then let the server answer again. The choir stayed silent through "Carry on" and "Conduct again", so no warning could be heard. A reload cured it, but the notice blames the browser and https, and doesn't suggest one.
- **Is one warning enough for several singers?** README.md names this limit, and it's common. In Evensong left untouched, seven of the twelve first tire in three groups. Felix, Ines and Boris tire within a tenth of a second at 0:28, so they share one rush of air, and all gasp at 0:36. Someone who plays by ear may grant just one breath.
- **Should "Keep this piece" keep the time that you've just made in it?** Open a link to Thunder, press "Conduct it yourself", finish at 0:25 unbroken, and press "Keep this piece". Its card has no best, though "Hear your last" still shows the 0:25. README.md allows this.
- **Should a sideways drag be a breath?** Drag Hana 120 pixels toward her neighbors, and let go. She breathes, by mouse or by touch. A drag up or down that ends on her own string does nothing.
- **Should larger text be catered for?** At 390 by 800 with the browser's font set to 24 pixels, a chord named "Gm13(no b13)" is drawn one letter to a line. The stage loses half its height, and its top jumps 246 pixels at the next change. With "Fmaj7" it jumps 61.

### What was tried, and held

The hints and shared warnings were tried on the rules alone, and the rest on the built page in Chromium. Touch was emulated, and nobody listened.

- The hints, in the three pieces and three with fff, taken at 50 paces each. "Can be spared" never broke a chord that would have stayed whole through that breath.
- "Listen" at ff and then fff, with four seconds of silence between, 38 times on each of three chords. Weighted for the ear (dBA), fff was the louder in 113 of the 114. Voices beat, so the gap ran from -0.5 to 3.2 dB, and the one loss was on C3 G4.
- Drags across a change of chord, out of the window, and cut short by Escape, a pause, a turned phone or the chord falling apart. Also two drags in quick succession, a long press, quick taps on neighbors, and a click as its singer changes note.
- The keys with Caps Lock, after using the Hints switch or the timeline, behind the help, and in the editor.
- A list of 150 holes, the button of a hole at the very first tick, a better best stored meanwhile, and leaving the page and coming back.
- The replay of an hour-long link, which kept time with the processor slowed four times.
