// The stage. Each singer stands on their note, on a rail that spans their range.
import ../rules/choir { Choir, Cue }
import ../rules/members { Member }
import ./figure { Figure }
import ./gesture { Gesture }
import ./handle { Handle }
import ./hands { Hands }
import ./layout { depth, exact_depth }
import ./rose { Rose }
import ./strings { Strings }

pub view Stage(choir: Choir, takes_cues: Bool, suggested: Cue? = none, on.cue: Cue) {
  <div class="stage" class.broken={not choir.is_whole()} role="group" aria-label="The choir">
    <Rose choir={choir}/>
    <div id="risers">
      <Strings choir={choir}/>
      for member in Member.all {
        <Column
          choir={choir}
          member={member}
          takes_cues={takes_cues}
          suggested={suggested}
          on.cue={on.cue(value)}
        />
      }
    </div>
  </div>
}

// A singer who's being carried stays on their rail.
fn height_of(member: Member, choir: Choir, carrier: Gesture?) -> F64 {
  aim = carrier?.aim(choir) else return F64(choir.singer(member).pitch)
  aim.clamp(F64(member.lowest), F64(member.highest))
}

fn caption(member: Member, choir: Choir, carrier: Gesture?) -> Str {
  target = carrier?.target(choir) else return member.title
  if target > member.highest { return "Too high" }
  if target < member.lowest { return "Too low" }
  member.title
}

view Column(choir: Choir, member: Member, takes_cues: Bool, suggested: Cue?, on.cue: Cue) {
  var hands = Hands()
  live singer = choir.singer(member)
  live carrier = @hands.carrier()

  <div class="column voice-{member.section.name}" class.held={@carrier is not none}>
    <div
      class="rail"
      style.top="{depth(member.highest)}%"
      style.bottom="{100.0 - depth(member.lowest)}%"
    ></div>
    for held in @hands.lifting() key held.pointer {
      target = held.target(choir)
      if member.can_reach(target) { <div class="target" style.top="{depth(target)}%"></div> }
    }
    if suggested is some(:breathe(who) | :cross(who, _)) and who == member {
      <div class="hint" style.top="{depth(@singer.pitch)}%"></div>
      if suggested is some(:cross(_, pitch)) {
        <div class="hint destination" style.top="{depth(pitch)}%"></div>
      }
    }
    <Handle
      choir={choir}
      member={member}
      takes_cues={takes_cues}
      hands={edit @hands}
      on.cue={on.cue(value)}
      class="plain singer"
      aria-label="{member.title}, {choir.spell(@singer.pitch)}, {@singer.sound().mood().name}"
      style.top="{exact_depth(height_of(member, choir, @carrier))}%"
    >
      <Figure singer={@singer}/>
      <span class="name">{caption(member, choir, @carrier)}</span>
    </Handle>
  </div>
}
