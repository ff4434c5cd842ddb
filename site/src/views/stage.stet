// The stage. Each singer stands on their note, on a rail that spans their range.
import page
import ../rules/choir { Choir, Cue }
import ../rules/members { Member }
import ./figure { Figure }
import ./grip { Grip }
import ./layout { depth, exact_depth }
import ./rose { Rose }
import ./strings { Strings }

// A press has to move further than this many pixels to lift its singer.
const least_pull = 4.0

// A finger or a mouse that's down on a singer, and where it landed.
data Press { key pointer: Int, x: F64, y: F64, grip: Grip? = none }

pub view Stage(choir: Choir, takes_cues: Bool, suggested: Cue? = none, on.cue: Cue) {
  <div class="stage" class.broken={not choir.is_whole()} role="group" aria-label="The choir">
    <Rose choir={choir}/>
    <div id="risers">
      <Strings choir={choir}/>
      for member in Member.all {
        <Column
          choir={choir}
          member={member}
          takes_cues={takes_cues}
          suggested={suggested}
          on.cue={on.cue(value)}
        />
      }
    </div>
  </div>
}

// Gives a singer the keyboard's focus.
pub fn pick(seat: Int) {
  if Member.all.get(seat) is some(member) { Window.focus("singer-{member.name}") }
}

view Column(choir: Choir, member: Member, takes_cues: Bool, suggested: Cue?, on.cue: Cue) {
  var presses = List<Press>()
  live singer = choir.singer(member)
  live grip = @presses.filter_map(press => press.grip).max_by(held => held.furthest_pixels)

  fn press(event: PointerEvent) {
    if not takes_cues or event.button != 0 { return }
    forget(event.id)
    @presses.push(Press { pointer: event.id, x: event.client_x, y: event.client_y })
  }

  fn follow_pointer(event: PointerEvent) {
    edit moved = @presses[@presses.find_where(press => press.pointer == event.id) else return]
    (right, up) = (event.client_x - moved.x, moved.y - event.client_y)
    if moved.grip is none and right.hypot(up) > least_pull {
      pick(Int(member))
      moved.grip = Grip(member, @singer.pitch)
    }

    if edit moved.grip is some(held) and page.rect("#risers") is some(risers) {
      held.pull(choir, right, up, risers.height)
    }
  }

  // A tap is heard here, since a browser sends no click while a second finger is down.
  fn let_go(pointer: Int) {
    ended = @presses.first_where(press => press.pointer == pointer) else return
    cue = ended.grip?.cue(choir) else :breathe(member)
    forget(pointer)

    // Another finger's slip mustn't turn into a drag back to the note that they're leaving.
    for edit other in @presses {
      if other.grip is some(held) and held.is_click(choir) { other.grip = none }
    }

    on.cue(cue)
  }

  fn forget(pointer: Int) { @presses.retain(press => press.pointer != pointer) }

  // Only a key's click, or a screen reader's, has no count.
  fn click(event: PointerEvent) {
    if event.click_count == 0 { on.cue(:breathe(member)) }
  }

  fn step(is_up: Bool) {
    if choir.step(member, is_up) is some(cue) { on.cue(cue) }
  }

  task interrupt_drag {
    run while not takes_cues

    @presses.clear()
  }

  <div class="column voice-{member.section.name}" class.held={@grip is not none}>
    <div
      class="rail"
      style.top="{depth(member.highest)}%"
      style.bottom="{100.0 - depth(member.lowest)}%"
    ></div>
    for down in @presses {
      target = down.grip?.target(choir) else continue
      if member.can_reach(target) { <div class="target" style.top="{depth(target)}%"></div> }
    }
    if suggested is some(:breathe(who) | :cross(who, _)) and who == member {
      <div class="hint" style.top="{depth(@singer.pitch)}%"></div>
      if suggested is some(:cross(_, pitch)) {
        <div class="hint destination" style.top="{depth(pitch)}%"></div>
      }
    }
    <button
      type="button"
      id="singer-{member.name}"
      class="plain singer"
      disabled={not takes_cues}
      aria-label="{member.title}, {choir.spell(@singer.pitch)}, {@singer.sound().mood().name}"
      style.top="{exact_depth(@grip?.height() else F64(@singer.pitch))}%"
      on.click={click(event)}
      on.pointerdown={press(event)}
      on.pointermove={follow_pointer(event)}
      on.pointerup={let_go(event.id)}
      on.pointercancel={forget(event.id)}
      on.lostpointercapture={forget(event.id)}
      on.keydown.escape={@presses.clear()}
      on.keydown.left.prevent={pick(Int(member) - 1)}
      on.keydown.right.prevent={pick(Int(member) + 1)}
      on.keydown.up.prevent={step(true)}
      on.keydown.down.prevent={step(false)}
    >
      <Figure singer={@singer}/>
      <span class="name">{@grip?.caption(choir) else member.title}</span>
    </button>
  </div>
}
