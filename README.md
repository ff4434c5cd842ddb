# The Unbroken Chord

Twelve synthesized singers hold one endless, slowly changing chord, and each is running out of air. You conduct, by choosing who breathes when, and who crosses over to cover the missing note.

    stet run      # serves it at http://127.0.0.1:8080
    stet release  # writes the site to site/dist

It's written in Stet, whose pages are experimental. It has been tried only in Chromium. The sound is computed sample by sample on the browser's audio thread, which needs https or localhost.

## How to conduct

Each string is a note of the chord. A singer's robe shows their air, and the rail behind them is their range.

- **Click** a singer to grant a breath, which takes two seconds.
- **Drag** one up or down to another string. A dashed blue string is a note that's about to enter. It can be sung for six seconds before it's required.
- **With keys,** a singer's initial (A to L) grants a breath. Shift with the initial picks them, ↑ and ↓ move them, and ← and → pick a neighbor. P pauses.

There are three pieces. Each is a ring of eight chords that takes 80 seconds, and each round is a step louder, up to very loud. A performance ends when you press Finish, or when the chord has been broken for ten seconds in all. You can then hear it again, with each hole marked on a timeline, listed with its cause, and sounded as a knock. One of up to an hour can be sent to a friend as a link.

A knock sounds as each listed hole opens, and at no other time. Holes that open together share one. Starting, resuming or jumping into the middle of a hole gives none, and playing from its very first moment does. While you conduct, it comes up to a twentieth of a second after the note drops out, since a note that's covered within that tick isn't a hole.

Hints are on until you turn them off, and "Watch it done" gives a demonstration. Your longest unbroken time in each piece is saved in the browser when a performance ends, and a whole round's worth earns a star.

## The rules, and how they're kept

These are proved, in site/src/rules:

- **Nobody sings outside their range, or while breathing in.** That's about the note that the rules give the synthesizer. The voice itself adds vibrato, sags when it's tired, and takes a moment to fade.
- **A chord is whole exactly when every required note has someone singing it.** A singer who stands on a note and breathes doesn't count. A tired one does.
- **A singer gasps exactly when their air runs out, and only after sounding tired for the three seconds before.** No cue or change of chord can cut that short. The seconds are the music's, which stop in a pause.
- **Higher and louder notes take more air.** Height is judged within each singer's own range.
- **The recording marks every note that was missing at every tick, and no others.** Each tick is rightly added to the broken time, the unbroken time and the longest unbroken time.

These are only tested:

- **That the warning can be heard.** Tests measure the samples. As a singer tires, their voice falters with a rush of air, and stays at least a fifth of a semitone flat.
  - The measure is hiss, which is the power from 4 to 6 kHz. Over the next half second, the whole choir's hiss is more than three times what it would have been had that singer stayed fresh. That's so however many others are tired, breathing or gasping, soft or very loud.
  - Its limit is that singers who tire within half a second of each other give one warning. They triple the hiss together, and not each alone.
  - To leave room for it, the choir's tired voices are together no breathier than two spent ones, and its gasps no louder than one at its height. The chord is heard through a warning, and nothing clips. A breath has no note in it.
- **That the knocks match the list of holes.** Tests conduct, pause, replay and scrub the page, and time the knocks in the samples.
- That singers follow their parts at a change, and that a hole is blamed on the right singer.
- That a replay or a link gives the same performance.
- That a round of each piece can be held with no hole and no gasp, at one cue in three quarters of a second.
- What the page draws, the figures that it shows, and the pointer, touch and keys.
- That all twelve singers and the hint are in view while you conduct, on screens down to 568 by 320.
- That a review's times and headings can be read in full. The timeline names each chord, or past two rounds, each round. Where those won't fit, it gives times or every few rounds, and a last stretch that's too short has no heading.

No test covers the last step, from the synthesizer to the speakers, or the notice that's shown if the browser has no sound. The built page's output, with its knocks and warnings, was measured by hand in Chromium, but nobody has listened to it yet. Links hold cues and not sound, so changing a piece or the rates of breathing will change or break old ones.

## The code

| In site/src | |
|-|-|
| rules/ | The singers, pieces, recording, coach and links, with no vars or views |
| audio/ | The synthesizer. Only speakers.stet uses the browser |
| session.stet | What's being conducted or replayed, and its clock |
| views/ | The stage and the screens, each with its styles |

Check it with `stet prove --thorough` and `stet test --thorough --scripts`.

Of Stet's parts, it uses the look, icons, dialog, toasts, the shortcuts' listener and key caps, extra/data_table, and the dragging helper of extra/sortable. It leaves these:

- extra/sortable's lists, since a singer is dropped on a pitch and not into an order.
- The shortcuts' help sheet, which would take 25 rows for what two sentences say.
- Tabs, since the cards of pieces choose a setting and have no panels.
- extra/zoomable for the timeline, where a drag has to move the playhead.
