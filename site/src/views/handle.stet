// The button by which a singer is conducted. It turns pointers and keys into cues, and leaves the
// drawing to the stage.
import page
import ../rules/choir { Choir, Cue }
import ../rules/members { Member }
import ./gesture { Point }
import ./hands { Hands }

// Gives a singer the keyboard's focus.
pub fn pick(seat: Int) {
  if Member.all.get(seat) is some(member) { Window.focus("singer-{member.name}") }
}

fn point_of(event: PointerEvent) -> Point { Point { x: event.client_x, y: event.client_y } }

pub view Handle(
  choir: Choir,
  member: Member,
  takes_cues: Bool,
  edit hands: Hands,
  children: view(),
  on.cue: Cue,
  ...button,
) {
  fn press(event: PointerEvent) {
    if takes_cues and event.button == 0 { @hands.press(event.id, member, point_of(event)) }
  }

  fn follow(event: PointerEvent) {
    if not @hands.has(event.id) { return }
    risers = page.rect("#risers") else return
    if @hands.move(event.id, point_of(event), choir, risers.height) { pick(Int(member)) }
  }

  fn let_go(event: PointerEvent) {
    if @hands.let_go(event.id, choir) is some(cue) { on.cue(cue) }
  }

  // A browser sends no click while a second finger is down, so a pointer's are left to `let_go`.
  // Only a key's click, or a screen reader's, has no count.
  fn click(event: PointerEvent) {
    if event.click_count == 0 { on.cue(:breathe(member)) }
  }

  fn step(is_up: Bool) {
    if choir.step(member, is_up) is some(cue) { on.cue(cue) }
  }

  task interrupt_gestures {
    run while not takes_cues

    @hands.cancel_all()
  }

  <button
    type="button"
    id="singer-{member.name}"
    disabled={not takes_cues}
    on.click={click(event)}
    on.pointerdown={press(event)}
    on.pointermove={follow(event)}
    on.pointerup={let_go(event)}
    on.pointercancel={@hands.cancel(event.id)}
    on.lostpointercapture={@hands.cancel(event.id)}
    on.keydown.escape={@hands.cancel_all()}
    on.keydown.left.prevent={pick(Int(member) - 1)}
    on.keydown.right.prevent={pick(Int(member) + 1)}
    on.keydown.up.prevent={step(true)}
    on.keydown.down.prevent={step(false)}
    ...
  >
    children()
  </button>
}
