// Suggests the next cue. It gives the hints, and conducts the demonstration.
import ./choir { Choir, Cue }
import ./members { Member }
import ./pieces { is_change_near, ticks_until_change }
import ./pitch { Pitch }
import ./singer { Singer, breath_ticks, full_air }
import ./ticks { ticks_per_second }

// The demonstration gives its cues no faster than a person could.
pub const ticks_between_cues = 15

pub type Advice =
  | fill(Member, Pitch)
  | prepare(Member, Pitch, coming: Pitch)
  | cover(Member, Pitch, neighbor: Member)
  | rest(Member)

pub fn advise(choir: Choir) -> Advice? {
  if fill_hole(choir) is some(advice) { return advice }
  if prepare_change(choir) is some(advice) { return advice }
  low = choir.singers.filter(singer => singer.is_singing() and singer.air < full_air / 2)
  low
    .sorted_by(singer => ticks_left(choir, singer))
    .filter_map(singer => relieve(choir, singer))
    .first()
}

pub fn Advice.cue(self) -> Cue {
  match self {
    :fill(member, pitch) | :prepare(member, pitch, _) | :cover(member, pitch, _) =>
      :cross(member, pitch)
    :rest(member) => :breathe(member)
  }
}

pub fn Advice.describe(self, choir: Choir) -> Text {
  match self {
    :fill(member, pitch) => "{choir.spell(pitch)} is missing! Drag {member.title} to it."
    :prepare(member, pitch, coming) => {
      name = choir.next_chord().spell(coming)
      "{name} is coming. Drag {member.title} to {choir.spell(pitch)} to meet it."
    }
    :cover(member, pitch, neighbor) =>
      "{neighbor.title} needs cover before breathing. Drag {member.title} to {choir.spell(pitch)}."
    :rest(member) => "{member.title} is running low, and can be spared. Click for a breath."
  }
}

fn fill_hole(choir: Choir) -> Advice? {
  choir.missing_notes()
    .filter_map(pitch => spare_for(choir, pitch).map(member => Advice.fill(member, pitch)))
    .first()
}

fn prepare_change(choir: Choir) -> Advice? {
  if not is_change_near(choir.tick) { return none }
  for coming in choir.unclaimed_notes() {
    for member in spare_members(choir) {
      if choir.way_to(member, coming) is some(pitch) {
        return Advice.prepare(member, pitch, coming)
      }
    }
  }

  none
}

fn relieve(choir: Choir, singer: Singer) -> Advice? {
  is_back_in_time = ticks_until_change(choir.tick) > breath_ticks
  if is_covered(choir, singer) and (is_back_in_time or is_covered_next(choir, singer)) {
    return Advice.rest(singer.member)
  }

  // There's no need to send for help if a partner is about to come back.
  if choir.singers.any(other => other.pitch == singer.pitch and not other.is_singing()) {
    return none
  }

  Advice.cover(try spare_for(choir, singer.pitch), singer.pitch, singer.member)
}

fn spare_for(choir: Choir, pitch: Pitch) -> Member? {
  spare_members(choir)
    .first_where(member => member.can_reach(pitch) and choir.singer(member).pitch != pitch)
}

// Those who could leave their note without being missed, with the freshest first.
fn spare_members(choir: Choir) -> List<Member> {
  spare = choir.singers.filter(singer => {
    can_hold(choir, singer)
      and is_covered(choir, singer)
      and (not is_change_near(choir.tick) or is_covered_next(choir, singer))
  })

  spare.sorted_by(singer => -singer.air).map(singer => singer.member)
}

fn is_covered(choir: Choir, singer: Singer) -> Bool {
  not choir.chord().notes().has(singer.pitch)
    or partners(choir, singer).any(other => other.pitch == singer.pitch)
}

fn is_covered_next(choir: Choir, singer: Singer) -> Bool {
  next = choir.next_note(singer.member, singer.pitch)
  partners(choir, singer).any(other => choir.next_note(other.member, other.pitch) == next)
}

fn partners(choir: Choir, singer: Singer) -> List<Singer> {
  choir.singers.filter(other => other.member != singer.member and can_hold(choir, other))
}

// Whether they could hold a note for as long as someone else's breath takes.
fn can_hold(choir: Choir, singer: Singer) -> Bool {
  singer.is_singing() and ticks_left(choir, singer) > breath_ticks + ticks_per_second / 4
}

fn ticks_left(choir: Choir, singer: Singer) -> Int { singer.air / singer.drain(choir.loudness()) }
