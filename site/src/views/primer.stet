// How a chord is written, and what each singer can reach.
import ../rules/members { Member }
import ../rules/pitch { usual_name }

pub view Primer() {
  <aside>
    <h3>"One chord to a line"</h3>
    <p><code>"Fmaj7: F2 C3 A3 E4 - C5 p"</code></p>
    <p>
      "That's a name, a colon, the parts from the bottom up, and a loudness: p, mp, mf, f, ff or fff. "
      "A note is A to G, perhaps # or b, and an octave. Middle C is C4. A dash is a part that rests."
    </p>
    <p>
      "Write 2 to 16 chords, all with the same number of parts, from 2 to 10. "
      "Each note needs a singer of its own, and each singer needs a note within reach."
    </p>
    <h3>"The singers' ranges"</h3>
    <dl>
      for member in Member.all {
        <div class="voice-{member.section.name}">
          <dt>{member.title}</dt>
          <dd>"{usual_name(member.lowest)} to {usual_name(member.highest)}"</dd>
        </div>
      }
    </dl>
  </aside>
}
