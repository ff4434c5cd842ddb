// The keys that work anywhere on the page. A singer's own button has the arrow keys.
import widgets/shortcuts { Command }
import ./rules/members { Member }
import ./session
import ./views/handle

type Order = breathe(Member) | pick(Member) | toggle_pause

var listener = shortcuts.Listener()

fn commands() -> List<Command<Order>> {
  var all: List<Command<Order>> = [Command { id: Order.toggle_pause, label: "Pause", keys: "p" }]
  for member in Member.all {
    initial = member.initial()
    all.push(Command { id: Order.breathe(member), label: "Breathe", keys: "{initial}" })
    all.push(Command { id: Order.pick(member), label: "Pick", keys: "shift+{initial}" })
  }

  all
}

pub fn press(event: KeyEvent) {
  if event.repeat { return }
  match @listener.press(event, commands()) else return {
    :breathe(member) => session.give(:breathe(member))
    :pick(member) => handle.pick(Int(member))
    :toggle_pause => session.toggle_pause()
  }
}
