// The holes in a performance, and who left them.
import ./choir { Choir }
import ./members { Member }
import ./pitch { Pitch }
import ./singer { Singer }

pub type Cause = breath(Member) | gasp(Member) | crossing(Member) | change

// A required note that nobody sang, from one tick up to another.
pub data Hole { pitch: Pitch, from: Int, to: Int, cause: Cause } where from < to

pub spec fn is_marked(holes: [Hole], pitch: Pitch, tick: Int) -> Bool {
  any hole in holes { hole.pitch == pitch and hole.from <= tick < hole.to }
}

// A note goes missing when it's missing now, and wasn't a tick ago.
pub spec fn goes_missing(holes: [Hole], pitch: Pitch, tick: Int) -> Bool {
  is_marked(holes, pitch, tick) and not is_marked(holes, pitch, tick - 1)
}

// No hole is listed twice or in two pieces, and none runs past `end`.
pub spec fn are_tidy(holes: [Hole], end: Int) -> Bool {
  every index, hole in holes {
    0 <= hole.from and hole.to <= end and every earlier in 0..index {
      holes[earlier].pitch != hole.pitch or holes[earlier].to < hole.from
    }
  }
}

// Marks each note that the choir is missing now. `uncued` is its singers before this tick's cues.
pub fn mark_holes(edit holes: List<Hole>, choir: Choir, uncued: [Singer]) {
  proved require are_tidy(holes, choir.tick)
  claim are_tidy(holes, choir.tick + 1)
  claim holes.size >= old holes.size
  claim if choir.is_whole() { holes == old holes } else { not holes.is_empty() }
  claim every index, hole in holes { (hole.from == choir.tick) == (index >= old holes.size) }
  claim every pitch: Pitch, tick: Int {
    is_marked(holes, pitch, tick)
      == (is_marked(old holes, pitch, tick)
        or (tick == choir.tick and choir.missing_notes().has(pitch)))
  }

  missing = choir.missing_notes()
  prove choir.is_whole() or not missing.is_empty()
  for done, note in missing {
    invariant done == 0 or not holes.is_empty()
    invariant every hole in holes { hole.to <= choir.tick or missing[..done].has(hole.pitch) }
    invariant every pitch: Pitch, tick: Int {
      is_marked(holes, pitch, tick)
        == (is_marked(old holes, pitch, tick)
          or (tick == choir.tick and missing[..done].has(pitch)))
    }

    mark(edit holes, note, choir.tick, find_cause(note, choir, uncued))
  }
}

// A hole that's already open grows longer, and keeps its first cause.
fn mark(edit holes: List<Hole>, note: Pitch, now: Size, cause: Cause) {
  claim every pitch: Pitch, tick: Int {
    is_marked(holes, pitch, tick)
      == (is_marked(old holes, pitch, tick) or (tick == now and pitch == note))
  }

  if holes.find_last_where(hole => hole.pitch == note and hole.to == now) is some(open) {
    holes[open].to = now + 1
  } else {
    holes.push(Hole { pitch: note, from: now, to: now + 1, cause })
  }
}

// Of those who had the note as this tick began, it blames the last to fall silent.
fn find_cause(note: Pitch, choir: Choir, uncued: [Singer]) -> Cause {
  owners = uncued.filter(singer => singer.pitch == note)
  member = owners.min_by(singer => singer.silent_ticks())?.member else return :change
  match choir.singer(member).activity {
    :breathing(_) => :breath(member)
    :gasping(_) => :gasp(member)
    :singing => :crossing(member)
  }
}

pub fn Cause.describe(self) -> Text {
  match self {
    :breath(member) => "{member.title} breathed"
    :gasp(member) => "{member.title} gasped"
    :crossing(member) => "{member.title} crossed away"
    :change => "Nobody took it up"
  }
}
