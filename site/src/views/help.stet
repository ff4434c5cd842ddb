// How to play.
import widgets/dialog
import widgets/shortcuts { KeyCaps }

pub view Help(on.close) {
  <dialog.Dialog aria-label="How to conduct" on.close={on.close()}>
    // The focus would otherwise start on "Got it", and scroll the dialog to its end.
    <h2 tabindex="-1" autofocus on.keydown.enter.prevent={on.close()}>"How to conduct"</h2>
    <p>
      <strong>"Keep a voice on every string. "</strong>
      "A singer's robe is as full as their lungs. "
      "High notes and loud chords empty them faster, and the music grows louder as it goes round."
    </p>
    <p>
      <strong>"Click a singer to grant a breath, "</strong>
      "which takes two seconds. If they're alone on their note, first drag a neighbor to it. "
      "The rail behind each singer is their range."
    </p>
    <p>
      <strong>"Listen for a breathy, flat voice. "</strong>
      "You then have at least three seconds before it gasps. "
      "A gasp takes twice as long as a breath, and gives half the air."
    </p>
    <p>
      <strong>"Watch the strings' ends "</strong>
      "for the next change. Singers follow their string if they can reach it, "
      "but someone has to be sent to a new, dashed one."
    </p>
    <p>
      <strong>"You have ten seconds of grace "</strong>
      "to spend on holes. When that's gone, or you press Finish, you can hear it all again. "
      "Eighty unbroken seconds earn a star."
    </p>
    <p class="muted">
      "A singer's initial, " <KeyCaps keys="a"/> " to " <KeyCaps keys="l"/>
      ", grants a breath. With Shift it picks them, and then "
      <KeyCaps keys="up"/>
      " and "
      <KeyCaps keys="down"/>
      " move them. "
      <KeyCaps keys="p"/>
      " pauses."
    </p>
    <footer><button class="primary" on.click={on.close()}>"Got it"</button></footer>
  </dialog.Dialog>
}
