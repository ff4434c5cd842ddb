// The stage. Each singer stands on their note, on a rail that spans their range.
import page
import extra/sortable/dragging
import ../rules/choir { Choir, Cue }
import ../rules/members { Member }
import ./figure { Figure }
import ./grip { Grip }
import ./layout { depth, exact_depth }
import ./rose { Rose }
import ./strings { Strings }

pub view Stage(choir: Choir, takes_cues: Bool, suggested: Cue? = none, on.cue: Cue) {
  <div class="stage" class.broken={not choir.is_whole()} role="group" aria-label="The choir">
    <Rose choir={choir}/>
    <div id="risers">
      <Strings choir={choir}/>
      for member in Member.all {
        <Column
          choir={choir}
          member={member}
          takes_cues={takes_cues}
          suggested={suggested}
          on.cue={on.cue(value)}
        />
      }
    </div>
  </div>
}

// Gives a singer the keyboard's focus.
pub fn pick(seat: Int) {
  if Member.all.get(seat) is some(member) { Window.focus("singer-{member.name}") }
}

view Column(choir: Choir, member: Member, takes_cues: Bool, suggested: Cue?, on.cue: Cue) {
  var grip: Grip? = none
  var pressed = dragging.Point { x: 0.0, y: 0.0 }
  var was_dragged = false
  live singer = choir.singer(member)
  live drag = dragging.drag<Member>(
    on.lift: lift(),
    on.follow: follow_pointer(),
    on.drop: let_go(),
    on.cancel: @grip = none,
  )

  fn press(event: PointerEvent) {
    if not @drag.begin(member, event.handle, on_handle: true) { return }
    @pressed = dragging.Point { x: event.client_x, y: event.client_y }
    @was_dragged = false
  }

  // The browser ends a drag with a click, which isn't a breath. A key's click has no count.
  fn click(event: PointerEvent) {
    if not @was_dragged or event.click_count == 0 { on.cue(:breathe(member)) }
    @was_dragged = false
  }

  fn lift() {
    pick(Int(member))
    @was_dragged = true
    @grip = Grip(member, @singer.pitch)
    follow_pointer()
  }

  fn follow_pointer() {
    risers = page.rect("#risers") else return
    (right, up) = (@drag.pointer.x - @pressed.x, @pressed.y - @drag.pointer.y)
    if edit @grip is some(held) { held.pull(choir, right, up, risers.height) }
  }

  fn let_go() {
    if @grip.take() is some(held) { on.cue(held.cue(choir)) }
  }

  fn call_off_drag() {
    @drag.stop()
    @grip = none
  }

  fn step(is_up: Bool) {
    if choir.step(member, is_up) is some(cue) { on.cue(cue) }
  }

  task interrupt_drag {
    run while not takes_cues

    call_off_drag()
  }

  <div class="column voice-{member.section.name}" class.held={@grip is not none}>
    <div
      class="rail"
      style.top="{depth(member.highest)}%"
      style.bottom="{100.0 - depth(member.lowest)}%"
    ></div>
    if @grip is some(held) and member.can_reach(held.target(choir)) {
      <div class="target" style.top="{depth(held.target(choir))}%"></div>
    }
    if suggested is some(:breathe(who) | :cross(who, _)) and who == member {
      <div class="hint" style.top="{depth(@singer.pitch)}%"></div>
      if suggested is some(:cross(_, pitch)) {
        <div class="hint destination" style.top="{depth(pitch)}%"></div>
      }
    }
    <button
      type="button"
      id="singer-{member.name}"
      class="plain singer"
      disabled={not takes_cues}
      aria-label="{member.title}, {choir.spell(@singer.pitch)}, {@singer.sound().mood().name}"
      style.top="{exact_depth(@grip?.height() else F64(@singer.pitch))}%"
      on.click={click(event)}
      on.pointerdown={press(event)}
      on.keydown.escape={call_off_drag()}
      on.keydown.left.prevent={pick(Int(member) - 1)}
      on.keydown.right.prevent={pick(Int(member) + 1)}
      on.keydown.up.prevent={step(true)}
      on.keydown.down.prevent={step(false)}
    >
      <Figure singer={@singer}/>
      <span class="name">{@grip?.caption(choir) else member.title}</span>
    </button>
  </div>
}
