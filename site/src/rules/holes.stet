// The holes in a performance, and who left them.
import ./choir { Choir }
import ./members { Member }
import ./pitch { Pitch }
import ./singer { Singer }

pub type Cause = breath(Member) | gasp(Member) | crossing(Member) | change

// A required note that nobody sang, from one tick up to another.
pub data Hole { pitch: Pitch, from: Int, to: Int, cause: Cause } where from < to

pub spec fn is_marked(holes: [Hole], pitch: Pitch, tick: Int) -> Bool {
  any hole in holes { hole.pitch == pitch and hole.from <= tick < hole.to }
}

// Marks each note that the choir is missing now. `before` is the singers as they were a tick ago.
pub fn mark_holes(edit holes: List<Hole>, choir: Choir, before: [Singer]) {
  claim every pitch: Pitch, tick: Int {
    is_marked(holes, pitch, tick)
      == (is_marked(old holes, pitch, tick)
        or (tick == choir.tick and choir.missing_notes().has(pitch)))
  }

  missing = choir.missing_notes()
  for done, note in missing {
    invariant every pitch: Pitch, tick: Int {
      is_marked(holes, pitch, tick)
        == (is_marked(old holes, pitch, tick)
          or (tick == choir.tick and missing[..done].has(pitch)))
    }

    mark(edit holes, note, choir.tick, find_cause(note, choir, before))
  }
}

// A hole that's already open grows longer, and keeps its first cause.
fn mark(edit holes: List<Hole>, note: Pitch, now: Size, cause: Cause) {
  claim every pitch: Pitch, tick: Int {
    is_marked(holes, pitch, tick)
      == (is_marked(old holes, pitch, tick) or (tick == now and pitch == note))
  }

  if holes.find_last_where(hole => hole.pitch == note and hole.to == now) is some(open) {
    holes[open].to = now + 1
  } else {
    holes.push(Hole { pitch: note, from: now, to: now + 1, cause })
  }
}

fn find_cause(note: Pitch, choir: Choir, before: [Singer]) -> Cause {
  member = before.first_where(singer => singer.sings(note))?.member else return :change
  match choir.singer(member).activity {
    :breathing(_) => :breath(member)
    :gasping(_) => :gasp(member)
    :singing => :crossing(member)
  }
}

pub fn Cause.describe(self) -> Text {
  match self {
    :breath(member) => "{member.title} breathed"
    :gasp(member) => "{member.title} gasped"
    :crossing(member) => "{member.title} crossed away"
    :change => "Nobody took it up"
  }
}
