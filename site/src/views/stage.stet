// The stage. Each singer stands on their note, on a rail that spans their range.
import ../rules/choir { Choir, Cue }
import ../rules/pitch { note_name }
import ../rules/singer { Singer }
import ./figure { Figure, mood }
import ./layout { depth }
import ./rose { Rose }
import ./strings { Strings }

pub view Stage(choir: Choir, takes_cues: Bool, on.cue: Cue) {
  <div class="stage" class.broken={not choir.is_whole()} role="group" aria-label="The choir">
    <Rose choir={choir}/>
    <div id="risers">
      <Strings choir={choir}/>
      for singer in choir.singers key singer.member {
        member = singer.member
        <div class="column voice-{member.section.name}">
          <div
            class="rail"
            style.top="{depth(member.highest)}%"
            style.bottom="{100.0 - depth(member.lowest)}%"
          ></div>
          <SingerButton
            singer={singer}
            disabled={not takes_cues}
            on.click={on.cue(:breathe(member))}
          />
        </div>
      }
    </div>
  </div>
}

view SingerButton(singer: Singer, ...button) {
  <button
    type="button"
    id="singer-{singer.member.name}"
    class="plain singer"
    aria-label="{singer.member.title}, {note_name(singer.pitch)}, {mood(singer).name}"
    style.top="{depth(singer.pitch)}%"
    ...
  >
    <Figure singer={singer}/>
    <span class="name">{singer.member.title}</span>
  </button>
}
