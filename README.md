# The Unbroken Chord

This is a musical game in a web page, for anyone who likes harmony. Twelve synthesized singers hold one endless, slowly changing chord, and each is running out of air. You conduct, by choosing who breathes when, and who crosses over to cover the missing note. Afterward you can hear it all again, with its holes marked.

## Run it and conduct

The page is written in Stet. Run this, and open http://127.0.0.1:8080 with your sound on.

    stet run

Each string on the stage is a note of the chord, and your job is to keep a voice on every one. A singer's robe shows their air, and the rail behind them is their range. Try this within the first half minute:

1. Press "Begin". Abe, on the far left, is alone on the lowest string, F2, so a breath would leave a hole.
2. Drag his neighbor Boris down from C3, and let go when the white marker is on F2. Boris now covers him.
3. Click Abe. He breathes, his robe fills, and the chord stays whole.
4. Press "Finish". The page says "Whole, as far as it went", and "Hear it again" plays it back.

In a longer performance, listen for a voice that turns breathy and flat, since that singer is about to gasp. The hint under the stage suggests what to do next, and "Watch it done" gives a demonstration.

To write a piece, press "Pieces" and then "Write your own". Replace the chords with these two, and press "Save" and then "Begin".

    D: D3 A3 F#4 D5 p
    G/D: D3 B3 G4 D5 mp

## What's proved, and what's only tested

Stet's compiler proves these for every piece, whoever wrote it and however it's conducted:

- Nobody sings outside their range, or while breathing in.
- A chord is whole exactly when every required note has someone singing it.
- A singer gasps exactly when their air runs out, and only after being tired for the three seconds before. No cue or change of chord can cut that short.
- The recording marks every note that was missing at every moment, and no others.
- A replay has the choir that sang, at every moment, wherever it's started from.

Some smaller rules are proved too, and are marked **Proved** below.

The proofs are about the notes that the rules give the synthesizer. The sound itself is only tested, including that you can hear a singer tire. So is what the page draws, and that a click, a drag or a key gives the cue that you meant.

Nobody has listened to the page yet, and no test can say that a warning sounds like a breath. It has been tried only in Chromium, with emulated touch.

## The rules

A rule that isn't marked as proved is only tested. A *cue* is a breath that you grant, or a move to another note. A *tick* is a twentieth of a second of music, which stops in a pause.

### Pieces and performances

- There are three built-in pieces, each a ring of eight chords. A chord lasts ten seconds, and a *round* is once through the ring.
- **Proved:** A chord is fff ("thunderous") exactly where it's written so, in every round. Any other chord is a step louder each round, up to ff ("very loud"). That the choir sings at this loudness is only tested.
- **Proved:** Every performance begins whole.
- **Proved:** A tired singer counts as singing their note, and one who stands on it and breathes doesn't.
- A performance ends when you press "Finish", or when the chord has been broken for ten seconds in all.
- A round of each built-in piece can be held with no hole and no gasp, at one cue in three quarters of a second. A piece of your own may be too hard to hold.
- Hints are on until you turn them off.

### Air

- **Proved:** Higher and louder notes take more air. Height is judged within each singer's own range. A note at fff takes 1.4 times what it takes at ff.
- **Proved:** A breath ends after two seconds with full air, and a gasp after four with half, whatever cues and changes come meanwhile.
- **Proved:** A voice tires on its last quarter of air, or on its last 35% during an fff chord and the three seconds before one. It stays tired for as long as it sings. In a piece with no fff, it's always the quarter. Tiring early costs no air, and moves no gasp.

### Cues and changes of chord

- **Proved:** The choir follows every valid cue, and no other. Anyone who's singing may breathe. Anyone may cross to another note in their range, if it's in the chord or on a dashed string. That singer does as they're told, and nobody else changes.
- A dashed blue string is a note that's about to enter. It can be sung for six seconds before it's required.
- **Proved:** Singers keep their notes until a cue or a change of chord. At a change each aims for their part's next note, or for their own if the part rests. They take the nearest note of the new chord that they can reach, or the lower of two. Looking up a part's next note, for this and for a dashed string, is only tested.
- Singers follow their part even when another part enters on the note that they're leaving. Anyone who is sent there early leaves with them.

### Clicks, drags and keys

- A click grants a breath, and a drag moves a singer to another string.
- **Proved:** A singer who's dropped is sent to the marker's note, or breathes with the marker on their own. They never breathe after the hand has gone more than 40 pixels sideways. Measuring the hand and drawing the marker are only tested.
- A click may slide ten pixels up or down, and the marker stays on the singer's own string. But such a slide is a drag if it passes four fifths of a semitone and ends nearer to another string. That happens on a short screen, where a semitone is about five pixels.
- A longer slide is a click only if it stays within four fifths of a semitone and never moves the marker.
- Each finger taps or drags by itself, whatever another is doing, and a touch that's interrupted does nothing. While the choir sings, one finger can't scroll the page.
- A singer's initial (A to L) grants a breath. Shift with the initial picks them, ↑ and ↓ move them, and ← and → pick a neighbor. P pauses.

### What the page shows

- Each note is named once, on the left. For six seconds before a change, a notice on the right says what will become of it.
- On an upright phone, a note below middle C has its name and notice on the right, and any other has both on the left.
- The names of strings that are close together move apart and keep their order, so that none covers another.
- **Proved:** A note "needs a voice" exactly when nobody will have it, and someone may stand now where the change will take them to it. Finding the notes that nobody will have, and the words on the stage, are only tested.
- Any other note that nobody will have comes "after the change". Where the margin has no room for words, its label is outlined, and that of a note which needs a voice is filled.
- A ring of more than eight chords shows the present one and the next seven.
- While you conduct, all twelve singers and the hint are in view on screens down to 568 by 320, and "thunderous" can be read in full.
- A review's times, causes and headings can be read in full on screens from 320 wide. The timeline names each chord, or past two rounds, each round. Where those won't fit, it gives times or every few rounds, and a last stretch that's too short has no heading.
- "How to conduct" opens at its heading, on any screen and every time. Enter or Escape closes it.

### Holes and knocks

- In a review, each hole is marked on a timeline and listed with its cause. Of those who had its note, after any change of chord, the last to fall silent or leave is blamed. Gasps are counted too.
- **Proved:** Each hole is listed once and in one piece. Each tick is rightly added to the broken time, the unbroken time and the longest unbroken time. A performance is 100% whole exactly when it has no holes. Any lower percentage is only tested.
- **Proved:** A knock comes due exactly when a listed hole opens, while you conduct or as a replay reaches, starts at or jumps to its first tick. So starting, resuming or jumping into the middle of a hole gives none. Holes that open together share one. The synthesizer begins each knock that it's given, in turn, and no others.
- While you conduct, a knock comes up to a tick after the note drops out, since a note that's covered within that tick isn't a hole.
- A knock that can't be sounded within half a second is dropped, so sound that comes late brings no old ones.

### Writing your own

- "Write your own" opens a title and the chosen piece's chords. Each line is a chord: a name, a colon, its parts from the bottom up, and a loudness (p, mp, mf, f, ff or fff). A dash, short or long, is a part that rests.
- A title has 1 to 40 characters, and a name 1 to 12, without a colon. Characters are counted as Unicode code points. Blank lines and spare spaces don't count, and a run of spaces is one space.
- A piece has 2 to 16 chords, all with the same number of parts, from 2 to 10.
- A note is A to G, perhaps one of # ♯ b ♭, and an octave of one digit. Nothing above G9 is a note. Each is shown as its chord spells it.
- **Proved:** Within those limits, a chord is accepted exactly when its notes rise and these twelve can sing it whole. They can if there's some way to give each a note in their range, with no note left over. That holds whether it's typed, saved or linked. The limits, reading the notes from the text, and the words of a refusal are only tested.
- Each bad line is listed with its first fault. Its number is its place in the text, counting blank lines. If lines have different numbers of parts, the commonest number is taken to be right.
- Each good chord has "Listen", even if it has the wrong number of parts. A fresh choir sings it for two seconds, at its own loudness from the start. It sounds the same whatever came before, apart from the hall's echo and a fiftieth of a second in which the last voices fade. Pressing the chord that's already sounding only makes it last longer.
- The choir begins in the most even seating that makes the first chord whole, which has the least sum of the squares of the numbers on each note. In a tie Abe takes the lowest note that he can, then Boris, and so on.

### Saved pieces and bests

- Up to twelve pieces are saved in the browser. One that breaks a rule, as one altered by hand may, has no card and doesn't count toward the twelve.
- **Proved:** Saving, editing or deleting one of your pieces changes no other, and the page deletes one only after a yes. That it saves the chords that you typed, deletes the piece that you chose, and stores the list in the browser is only tested.
- Your *best* is your own longest unbroken time in a piece, and never a friend's or the demonstration's. A best of 80 seconds earns a star.
- **Proved:** The best of one of your pieces survives just those edits that leave every chord's pitches, rests and loudness alone, as a new title, name or spelling does. Only a longer time in that same music replaces it. The bests of the built-in pieces are only tested.
- Pieces are identical if their titles, names, spellings and music all are. You may save two of your own that are, and each has its own best.
- Your best and your latest performance are saved in the browser whenever you pause, finish or leave. They outlast a reload, a closed tab and a friend's link. "Hear your last" brings that performance back, if it's no more than an hour, until your next one replaces it.

### Links

- **Proved:** For a performance of up to an hour, a link gives back the whole recording, with its piece, holes and figures. That's from the recording to the link's text and back, in one version of the page. Copying and opening it are only tested.
- **Proved:** Whatever is read from a link could have been conducted, even if the link was written by hand.
- A link is refused if it's longer than an hour, if it's cut short, or if its piece breaks a rule. An older link, without "begin" and "end", can't show that it was cut, and no link shows a changed digit that still makes sense.
- A link and "Hear your last" carry the piece as it was sung, whatever is edited or deleted later. "Keep this piece" saves it, unless you have an identical one. It earns a best only while you have one, and otherwise "Pieces" goes back to Evensong.
- Old links keep their meaning. They hold cues and not sound, so changing a piece or the rates of breathing would alter or break them.

### Sound

- **Proved:** The synthesizer is given the choir that's singing or being replayed, or the chord of "Listen", and otherwise silence. The chord of "Listen" is whole, in range and has no tired voice. Each voice is given its own singer's note and state.
- The voice itself adds vibrato, and takes a moment to fade. A breath has no note in it.
- **Proved:** A voice begins its warning when its singer tires, if the synthesizer is told within half a second and the voice wasn't sounding tired already. However slow the screen is, the music moves on by less than that in one frame.
- In a warning, the voice falters with a rush of air, and then stays at least a fifth of a semitone flat.
  - Its measure is *hiss*, which is the power from 4 to 6 kHz. Over the next half second, the whole choir's hiss is more than three times what it would have been had that singer stayed fresh. A breath that's granted within that half second cuts the warning short.
  - That's so however many others are tired, breathing or gasping, from soft to thunderous, on devices from 44.1 to 192 kHz. It's also tried in the highest and lowest chords, a unison and a cluster.
  - Singers who tire within half a second of each other give one warning. They triple the hiss together, and not each alone.
  - To leave room for it, the choir's tired voices are together no breathier than two spent ones, and its gasps no louder than one at its height. The chord is heard through a warning, and nothing clips.
- A chord at fff is about one and a half decibels louder than at ff, which is twice the step from f to ff, and it doesn't clip.
- If there's no sound within two seconds of asking, the page says so, and can still be conducted. If the browser only refused to open or start its audio, it's asked again when you resume, and the notice goes if it agrees. The choir pauses if the browser stops the sound later.

## Limits

- The sound is computed on the browser's audio thread, which needs https or localhost.
- Sound that failed to load needs a reload.
- If two tabs edit one piece, the last to save it wins.
- A reload loses unsaved chords, and a crash loses what was sung since the last pause.
- Enlarged text can crowd a phone's stage.

The proofs have limits too:

- They cover calls that return, and don't rule out a panic.
- They take the music as given. Only tests keep the singers' ranges, the built-in pieces' chords, the air that each loudness up to ff takes, and when the chord falls apart.
- They cover each step, such as a cue, a tick or a jump. That the clock keeps time is only tested, and so is the way from the page to the synthesizer (audio/speakers.stet).
- Those in app.stet, session.stet, replay.stet and soundtrack.stet rely on Stet's model of a page, and its pages are experimental.

## The code

| In site/src | What it holds |
|-|-|
| rules/ | The singers, chords, seating, notation, pieces, recording, coach and links, with no vars or views. warning.stet explains when a voice tires. Only proofs use performed.stet and recorded.stet |
| app.stet | The page, which picks a screen |
| choice.stet | Which piece's card is chosen |
| session.stet | The performance, its phases and its clock, which metronome.stet drives |
| replay.stet | The place that a replay has reached |
| soundtrack.stet | What the speakers play, from the session, listen.stet and knocks.stet |
| my_pieces.stet, bests.stet, latest.stet | What's saved in the browser |
| sharing.stet, keys.stet | Copying and opening links, and the keys that work anywhere |
| audio/ | The synthesizer. synth.stet is given a `Hearing`, and mixes the voices, the knocks and the hall. Only speakers.stet uses the browser |
| views/ | The stage and the screens, each with its styles. handle.stet takes a singer's pointers and keys, hands.stet keeps each finger apart, and gesture.stet tells a click from a drag |

    stet prove --thorough           # proves the claims
    stet test --thorough --scripts  # runs the tests
    stet release                    # writes the site to site/dist

Tests are in .tests files beside the code. They compare the seating with a slow model, drag along random paths and with every pair of two fingers' gestures, and keep an old link to each built-in piece. Those in audio/ measure the samples, including the level of each loudness, and knocks.tests times the knocks in them.

The scripts in test/ need node and Chromium, and drive the built page in real time. speakers.mjs records its output, late-sound.mjs and no-sound.mjs hold its sound back or refuse it, no-clipboard.mjs refuses a copy, and labels.mjs reads a label's colors.

Of Stet's parts, the page uses the look, icons, dialog, toasts, the shortcuts' listener and key caps, and extra/data_table. It leaves these:

- extra/sortable's lists, since a singer is dropped on a pitch and not into an order. Its dragging helper follows one pointer and says nothing of a tap, which a second finger needs.
- extra/code_view's field for the chords, since it takes the Tab key to indent, and has no place for a button on each line.
- extra/data_table for the singers' ranges, which are twelve names with a line each.
- The shortcuts' help sheet, which would take 25 rows for what two sentences say.
- Tabs, since the cards of pieces choose a setting and have no panels.
- extra/zoomable for the timeline, where a drag has to move the playhead.
