# The Unbroken Chord

Twelve synthesized singers hold one endless, slowly changing chord, and each is running out of air. You conduct, by choosing who breathes when, and who crosses over to cover the missing note.

    stet run      # serves it at http://127.0.0.1:8080
    stet release  # writes the site to site/dist

It's written in Stet, whose pages are experimental. It has been tried only in Chromium. The sound is computed sample by sample on the browser's audio thread, which needs https or localhost.

## How to conduct

Each string is a note of the chord. A singer's robe shows their air, and the rail behind them is their range.

- **Click** a singer to grant a breath, which takes two seconds.
- **Drag** one up or down to another string, and they go where the white marker is. A dashed blue string is a note that's about to enter. It can be sung for six seconds before it's required.
- **With keys,** a singer's initial (A to L) grants a breath. Shift with the initial picks them, ↑ and ↓ move them, and ← and → pick a neighbor. P pauses.

A click may slide ten pixels up or down and still be a breath, with the marker on the singer's own string. On a short stage it's a drag if it passes four fifths of a semitone and ends nearer to another string. A longer slide is a breath only if it stays within four fifths of a semitone and never moves the marker. Nothing that has gone more than 40 pixels sideways is a breath. Each finger taps or drags by itself, whatever another is doing, and a touch that's interrupted does nothing. While the choir sings, one finger can't scroll the page.

Each note is named once, on the left. For six seconds before a change, the right says what will become of it. A note that nobody will have "needs a voice" if someone could be sent to meet it, and otherwise comes "after the change". Where the margin has no room for those words, the first is a filled label and the second an outlined one.

There are three pieces, and you can write more. Each of the three is a ring of eight chords that takes 80 seconds. Each round is a step louder, up to very loud. A performance ends when you press Finish, or when the chord has been broken for ten seconds in all. You can then hear it again, with each hole marked on a timeline, listed with its cause, and sounded as a knock. One of up to an hour can be sent to a friend as a link.

A knock sounds as each listed hole opens, and at no other time. Holes that open together share one. Starting, resuming or jumping into the middle of a hole gives none, and playing from its very first moment does. While you conduct, it comes up to a twentieth of a second after the note drops out, since a note that's covered within that tick isn't a hole.

Hints are on until you turn them off, and "Watch it done" gives a demonstration. Your longest unbroken time in each piece is saved in the browser whenever you pause, finish or leave, and 80 seconds earn a star. Your latest performance is saved too, if it's no more than an hour, and "Hear your last" brings it back until your next one replaces it.

## Writing your own

"Write your own" opens a title and the chosen piece's chords. Each line is a chord: a name, a colon, its parts from the bottom up, and a loudness (p, mp, mf, f, ff or fff).

    Fmaj7: F2 C3 A3 E4 - C5 p

- A title has 1 to 40 characters, and a name 1 to 12, without a colon. Blank lines and spare spaces don't count.
- A piece has 2 to 16 chords, all with the same number of parts, from 2 to 10. A dash is a part that rests.
- A note is A to G, perhaps one of # ♯ b ♭, and an octave. Each is higher than the one before it, and is shown as its chord spells it.
- A chord must be singable: each note can have a singer of its own at once, and each of the twelve can reach some note.

Each bad line is listed with its reason, and each good chord has "Listen", which has a fresh choir sing it for two seconds, at its own loudness from the start.

The choir begins in the most even seating that makes the first chord whole, which has the least sum of the squares of the numbers on each note. In a tie Abe takes the lowest note that he can, then Boris, and so on. A round is once through the ring, at ten seconds a chord. Of two equally near notes at a change, a singer takes the lower. A piece may be too hard to hold.

For a climax, write fff, which is called "thunderous". It sounds louder than ff, and takes 1.4 times the air. The rounds stop at ff, so a chord is fff in every round if it's written so, and otherwise never.

Up to twelve pieces are saved in the browser. A best survives an edit of the title, names or spelling, and any other edit clears it. A link and "Hear your last" carry the piece as it was sung, whatever is edited or deleted later. "Keep this piece" saves it, unless you have an identical one. A link whose piece breaks a rule is refused.

These were left open, and have been decided:

- A voice tires on its last quarter of air, which at fff could be gone in two and a half seconds. To keep the three seconds of warning, it tires on its last 35% during an fff chord and for the three seconds before one. It then stays tired until it breathes. That costs no air, and moves no gasp.
- A line's number is its place in the text, counting blank lines. A line gives only its first fault. If lines have different numbers of parts, the commonest number is taken to be right, and the others can still be listened to.
- Characters are counted as Unicode code points, and a run of spaces is one space. A long dash is a rest too. An octave is one digit, and a note above G9 isn't a note.
- Pieces are identical if their titles, names, spellings and music all are. You may save two of your own that are, and each has its own best.
- A piece from a link or from "Hear your last" earns a best only while you have an identical one. Otherwise "Pieces" goes back to Evensong.
- Singers follow their part even when another part enters on the note that they're leaving. Anyone who is sent there early leaves with them, so that change may be too hard to hold. The owner has confirmed this.
- A saved piece that breaks a rule, as one altered by hand may, has no card and doesn't count toward the twelve.
- A ring of more than eight shows the present chord and the next seven. The names of strings that are close together move apart, and keep their order.

## Limits

- If two tabs edit one piece, the last to save it wins.
- A reload loses unsaved chords.
- Sound that failed to load needs a reload.
- Enlarged text can crowd a phone's stage.

## The rules, and how they're kept

### Proved

These hold in every piece, whoever wrote it. A tick is a twentieth of a second of music, which stops in a pause. A cue is a breath that you grant, or a move to another note.

- **A chord is accepted exactly when its notes rise and these twelve can sing it whole,** within the limits on names and parts above. They can if there's some way to give each a note in their range, with no note left over. That holds whether it's typed, saved or linked. Reading the notes from the text, and the words of the reason, are only tested.
- **Every performance begins whole.** That its seating is the most even is only tested.
- **Nobody sings outside their range, or while breathing in.** That's about the note that the rules give the synthesizer. The voice itself adds vibrato, sags when it's tired, and takes a moment to fade.
- **A chord is whole exactly when every required note has someone singing it.** A singer who stands on a note and breathes doesn't count. A tired one does.
- **A singer gasps exactly when their air runs out, and only after being tired for the three seconds before.** No cue or change of chord can cut that short, even a change to fff. That you can hear the tiredness is only tested.
- **A voice tires on its last quarter of air, or its last 35% during fff and the three seconds before,** and stays tired for as long as it sings. In a piece with no fff, it's always the quarter.
- **A chord is fff exactly where it's written so,** in every round. Any other chord is a step louder each round, up to ff. That the choir sings at this loudness is only tested.
- **Higher and louder notes take more air.** Height is judged within each singer's own range. A note at fff takes 1.4 times what it takes at ff.
- **The choir follows every valid cue, and no other.** Anyone who's singing may breathe. Anyone may cross to another note in their range, if it's in the chord or on a dashed string. That singer does as they're told, and nobody else changes.
- **A singer who's dropped is sent to the marker's note, or breathes with the marker on their own,** and never breathes after more than 40 pixels sideways. Measuring the hand, drawing the marker, and that a click does breathe are only tested.
- **A breath ends after two seconds with full air, and a gasp after four with half,** whatever cues and changes come meanwhile.
- **Singers keep their notes until a cue or a change of chord.** At a change each aims for their part's next note, or for their own if the part rests. They take the nearest note of the new chord that they can reach, or the lower of two. Looking up a part's next note, for this and for a dashed string, is only tested.
- **A note needs a voice exactly when nobody will have it, and someone may stand now where the change will take them to it.** Finding the notes that nobody will have, and the words on the stage, are only tested.
- **The recording marks every note that was missing at every tick, and no others.** Each hole is listed once and in one piece. Each tick is rightly added to the broken time, the unbroken time and the longest unbroken time. A performance is 100% whole exactly when it has no holes, and any lower percentage is only tested.
- **A replay has the choir that sang, at every tick,** wherever it's started from.
- **A link gives back the whole recording,** with its piece, holes and figures, for any performance of up to an hour. That's from the recording to the link's text and back, in one version of the page.
- **Whatever is read from a link could have been conducted,** even if the link was written by hand.
- **Saving, editing or deleting one of your pieces changes no other,** and the page deletes one only after a yes. That it saves the chords that you typed, deletes the piece that you chose, and stores the list in the browser is only tested.
- **The best of one of your pieces survives just those edits that leave every chord's pitches, rests and loudness alone.** Only a longer time in that same music replaces it. That this is your own longest unbroken time, and not a friend's or the demonstration's, is only tested. So are the bests of the three built-in pieces.
- **The synthesizer is given the choir that's singing or being replayed, or the chord of "Listen", and otherwise silence.** The chord of "Listen" is whole, in range and has no tired voice. Each voice is given its own singer's note and state.
- **A voice begins its warning when its singer tires,** if the synthesizer is told within half a second and the voice wasn't sounding tired already. However slow the screen is, the music moves on by less than that in one frame.
- **A knock comes due exactly when a listed hole opens,** while you conduct or as a replay reaches, starts at or jumps to its first tick. Holes that open together share one. The synthesizer begins each knock that it's given, in turn, and no others. That a knock isn't too late is only tested.

Where the proofs stop:

- They cover calls that return, and don't rule out a panic.
- They take the music as given. Only tests keep the singers' ranges, the three pieces' chords, the air that each loudness up to ff takes, and when the chord falls apart.
- Nothing is proved of the sound itself, such as its pitch or how loud it is, or of its way from the page to the synthesizer (audio/speakers.stet).
- They cover each step, such as a cue, a tick or a jump. That a click, a drag or a key gives the step that you meant, and that the clock keeps time, are only tested. The proofs in app.stet and session.stet also rely on Stet's experimental model of a page.

### Only tested

- **That a seating is the most even,** and wins its ties, against a slow model in which everyone tries every note.
- **That nothing you edit or delete changes a link or your last performance.** Each holds its piece's whole text, and is read without looking at the saved pieces.
- The limits on titles, names, parts and saved pieces, how notes are spelled, that "Listen" lasts two seconds, and "Keep this piece".
- **That the warning can be heard.** Tests measure the samples. As a singer tires, their voice falters with a rush of air, and stays at least a fifth of a semitone flat.
  - The measure is hiss, which is the power from 4 to 6 kHz. Over the next half second, the whole choir's hiss is more than three times what it would have been had that singer stayed fresh. That's so however many others are tired, breathing or gasping, soft, very loud or thunderous, on devices from 44.1 to 192 kHz. It's also tried in the highest and lowest chords, a unison and a cluster.
  - Its limit is that singers who tire within half a second of each other give one warning. They triple the hiss together, and not each alone.
  - To leave room for it, the choir's tired voices are together no breathier than two spent ones, and its gasps no louder than one at its height. The chord is heard through a warning, and nothing clips. A breath has no note in it.
- **That fff sounds louder than ff, and doesn't clip.** It's twice as far above ff as ff is above f, which is about one and a half decibels. A test keeps the levels of the other five as they were before it.
- **That "Listen" sounds the same whatever came before,** apart from the hall's echo and a fiftieth of a second in which the last voices fade. Pressing the chord that's already sounding only makes it last longer.
- **That the knocks match the list of holes.** Tests conduct, pause, replay and scrub the page, and time the knocks in the samples. A knock that can't be sounded within half a second is dropped, so sound that comes late brings no old ones (test/late-sound.mjs).
- **That the sound reaches the speakers.** test/speakers.mjs records the built page's output in Chromium. It finds the chord in both channels, a warning, a hole with one knock, silence in a pause, sound again after the browser has suspended it, and the chord of "Listen", which is louder at fff.
- **That a browser with no sound gets a notice,** and can still be conducted. test/no-sound.mjs tries five ways to refuse, and four to stay silent with no error. The notice comes if there's no sound within two seconds of asking, and the choir pauses if the browser stops it later. If the browser only refused to open or start its audio, it's asked again when you resume, and the notice goes if it agrees.
- That a hole is blamed on the right singer, and the count of gasps. Of those who had its note, after any change of chord, that's the last to fall silent or leave.
- That a link is copied and opened, and that one which is cut short is refused. An older link, without "begin" and "end", can't show that it was cut, and no link shows a changed digit that still makes sense.
- That your latest performance and your best outlast a reload, a closed tab and a friend's link. A crash loses what was sung since the last pause.
- That old links keep their meaning. They hold cues and not sound, so changing a piece or the rates of breathing would alter or break them. A test keeps one for each of the three.
- That a round of each of the three can be held with no hole and no gasp, at one cue in three quarters of a second.
- What the page draws, the figures that it shows, and the pointer, touch and keys. Tests drag along random paths, and try every pair of taps and drags by two fingers. Touch is emulated.
- That all twelve singers and the hint are in view while you conduct, on screens down to 568 by 320, that "thunderous" can be read in full, and that no string's name covers another's. On a short screen, strings a semitone apart are about five pixels apart, so a tap that slides as far counts as a drag. The owner accepts that.
- That "How to conduct" opens at its heading, on any screen and every time. Enter or Escape closes it.
- That a review's times, causes and headings can be read in full, on screens from 320 wide. The timeline names each chord, or past two rounds, each round. Where those won't fit, it gives times or every few rounds, and a last stretch that's too short has no heading.

Nobody has listened to it yet, and no test can say that a warning sounds like a breath.

## The code

| In site/src | |
|-|-|
| rules/ | The singers, chords, seating, notation, pieces, recording, coach and links, with no vars or views. Only proofs use performed.stet and recorded.stet |
| audio/ | The synthesizer. Only speakers.stet uses the browser |
| session.stet | What's being conducted or replayed, and its clock |
| my_pieces.stet | The saved pieces, whose rules are in rules/shelf.stet |
| views/ | The stage and the screens, each with its styles |

Check it with `stet prove --thorough` and `stet test --thorough --scripts`. The scripts in test/ need node and Chromium, and run in real time.

Of Stet's parts, it uses the look, icons, dialog, toasts, the shortcuts' listener and key caps, and extra/data_table. It leaves these:

- extra/sortable's lists, since a singer is dropped on a pitch and not into an order. Its dragging helper follows one pointer and says nothing of a tap, which a second finger needs.
- extra/code_view's field for the chords, since it takes the Tab key to indent, and has no place for a button on each line.
- extra/data_table for the singers' ranges, which are twelve names with a line each.
- The shortcuts' help sheet, which would take 25 rows for what two sentences say.
- Tabs, since the cards of pieces choose a setting and have no panels.
- extra/zoomable for the timeline, where a drag has to move the playhead.
