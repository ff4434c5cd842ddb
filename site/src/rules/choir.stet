// The whole choir at one moment of a piece. Its claims write out numbers such as 60, 200 and 30_000
// on purpose, so that a slip in one of the code's constants can't change them too.
import ./chord { Chord, are_distinct }
import ./members { Member }
import ./pieces { Piece, chord_ticks }
import ./pitch { Pitch }
import ./singer { Loudness, Singer, full_air }
import ./warning { is_fff_near, is_ready_for_fff, ticks_before_fff }

pub type Cue = breathe(Member) | cross(Member, Pitch)

pub spec fn Cue.member(self) -> Member {
  match self {
    :breathe(member) | :cross(member, _) => member
  }
}

pub type Choir {
  pub readonly piece: Piece,
  pub readonly tick: Size = 0,
  pub readonly singers: List<Singer>,
}
  claim @singers.size == 12
  claim every seat in 0..12 { Int(@singers[seat].member) == seat }
  // However they're conducted, everyone has time to give their warning when fff comes.
  claim every singer in @singers { is_ready_for_fff(singer, ticks_before_fff(@piece, @tick)) }
  // In a piece with no fff, a voice tires on its last quarter of air, and no sooner.
  claim (any chord in @piece.chords() { chord.loudness == :fff }) or every singer in @singers {
    singer.is_tired() == (singer.is_singing() and singer.air <= 30_000)
  }
  // Whatever cues and changes come meanwhile, nobody comes back early, late or short of air.
  claim every method {
    every member: Member { keeps_to_time(old self, self, member) }
  }

// The tick at which a singer who's breathing in will sing again, and the air that they'll have.
spec fn Choir.comeback(self, member: Member) -> (Int, Int)? {
  match @singer(member).activity {
    :singing => none
    :breathing(left) => (@tick + left, full_air)
    :gasping(left) => (@tick + left, full_air / 2)
  }
}

// A breath is set for two seconds as it begins, and a gasp for four. That stands until it's due.
spec fn keeps_to_time(before: Choir, after: Choir, member: Member) -> Bool {
  singer = after.singer(member)
  match before.comeback(member) {
    none => singer.activity is :singing | :breathing(40) | :gasping(80)
    some((due, _)) if after.tick < due => after.comeback(member) == before.comeback(member)
    some((due, air)) => after.tick == due and singer.activity == :singing and singer.air == air
  }
}

pub fn Choir.new(piece: Piece) -> Choir {
  claim result.is_whole() and result.piece == piece and result.tick == 0

  notes = piece.first_notes()
  Choir {
    piece,
    singers: List.filled_by(notes.size, seat => Singer(Member.all[seat], notes[seat])),
  }
}

pub fn Choir.singer(self, member: Member) -> read Singer { @singers[Int(member)] }

pub fn Choir.chord(self) -> read Chord { @piece.chord_at(@tick) }

pub fn Choir.next_chord(self) -> read Chord { @piece.chord_after(@tick) }

pub fn Choir.loudness(self) -> Loudness { @piece.loudness_at(@tick) }

// Names an open note. One that has yet to enter is spelled by the chord that it enters with.
pub fn Choir.spell(self, pitch: Pitch) -> Text {
  if @chord().parts.has(some(pitch)) { @chord().spell(pitch) } else { @next_chord().spell(pitch) }
}

// The notes that a member could take now, from the lowest up.
pub fn Choir.choices(self, member: Member) -> List<Pitch> {
  @piece.open_notes(@tick).filter(pitch => member.can_reach(pitch)).sorted()
}

// The cue that moves a member to the next note above or below theirs, if they can reach one.
pub fn Choir.step(self, member: Member, is_up: Bool) -> Cue? {
  (choices, from) = (@choices(member), @singer(member).pitch)
  to = if is_up {
    choices.first_where(pitch => pitch > from)
  } else {
    choices.last_where(pitch => pitch < from)
  }

  Cue.cross(member, try to)
}

pub fn Choir.voices_on(self, pitch: Pitch) -> Size {
  claim (result > 0) == is_heard(pitch, @singers)

  @singers.count(singer => singer.sings(pitch))
}

// This goes by what a listener hears, and not by where the singers stand.
spec fn is_heard(pitch: Pitch, singers: [Singer]) -> Bool {
  any singer in singers { singer.sound() is :tone(sung, _) and sung == pitch }
}

pub spec fn Choir.lacks(self, pitch: Pitch) -> Bool {
  @chord().parts.has(some(pitch)) and not is_heard(pitch, @singers)
}

pub fn Choir.missing_notes(self) -> List<Pitch> {
  claim are_distinct(result)
  claim every pitch: Pitch { result.has(pitch) == @lacks(pitch) }

  @chord().notes().filter(pitch => @voices_on(pitch) == 0)
}

pub fn Choir.is_whole(self) -> Bool {
  claim result == every pitch in @chord().notes() { is_heard(pitch, @singers) }

  @chord().notes().all(pitch => @voices_on(pitch) > 0)
}

// Of the next chord's notes in their range, it's the nearest to where their part leads, and the
// lower of two that are equally near.
spec fn is_next_note(piece: Piece, tick: Size, member: Member, from: Pitch, to: Pitch) -> Bool {
  opaque

  next = piece.chords()[(tick / 200 + 1) % piece.chords().size]
  aim = piece.chord_at(tick).lead(from, next)
  next.parts.has(some(to)) and member.can_reach(to) and every other: Pitch {
    if next.parts.has(some(other)) and member.can_reach(other) {
      (to - aim).abs() < (other - aim).abs()
        or ((to - aim).abs() == (other - aim).abs() and to <= other)
    }
  }
}

// At a change, a singer follows their part. If it rests or leaves their range, they take the
// nearest note that they can reach, or the lower of two.
pub fn Choir.next_note(self, member: Member, from: Pitch) -> Pitch {
  claim is_next_note(@piece, @tick, member, from, result)

  aim = @chord().lead(from, @next_chord())
  reachable = @next_chord().notes().filter(pitch => member.can_reach(pitch))
  reachable.min_by(pitch => ((pitch - aim).abs(), pitch))
    else panic("every chord has a note for everyone")
}

// The notes of the next chord that nobody will have, unless someone crosses first.
pub fn Choir.unclaimed_notes(self) -> List<Pitch> {
  claimed = @next_notes()
  @next_chord().notes().filter(pitch => not claimed.has(pitch))
}

// Whether a member may stand on `pitch` now, and the change would take them from there to `coming`.
spec fn Choir.is_way_to(self, member: Member, pitch: Pitch, coming: Pitch) -> Bool {
  @piece.is_open(pitch, @tick) and member.can_reach(pitch) and @next_note(member, pitch) == coming
}

// The lowest note from which a member could meet this note of the next chord.
pub fn Choir.way_to(self, member: Member, coming: Pitch) -> Pitch? {
  claim match result {
    some(pitch) => @is_way_to(member, pitch, coming)
    none => every pitch: Pitch { not @is_way_to(member, pitch, coming) }
  }

  for pitch in @choices(member) {
    if @next_note(member, pitch) == coming { return pitch }
  }

  none
}

// Whether the stage should ask for a voice for this note of the next chord.
pub fn Choir.needs_voice(self, coming: Pitch) -> Bool {
  // It asks just when nobody will have the note, and someone could be sent to meet it.
  claim result
    == (@unclaimed_notes().has(coming) and any member: Member {
      any pitch: Pitch { @is_way_to(member, pitch, coming) }
    })

  @unclaimed_notes().has(coming) and Member.all.any(member => @way_to(member, coming) is not none)
}

// Returns false if the cue can't be followed.
pub fn Choir.follow(edit self, cue: Cue) -> Bool {
  spec was = (old self).singer(cue.member())

  // Anyone who's singing may breathe, and anyone may cross to another open note in their range.
  claim result == match cue {
    :breathe(_) => was.activity == :singing
    :cross(member, pitch) => @piece.is_open(pitch, @tick)
      and member.lowest <= pitch <= member.highest
      and pitch != was.pitch
  }

  // The singer does as they're told, and nobody else changes.
  claim if result and cue is :breathe(member) {
    @singer(member).activity == :breathing(40) and @singer(member).pitch == was.pitch
  }

  claim if result and cue is :cross(member, pitch) {
    @singer(member).pitch == pitch
      and @singer(member).activity == was.activity
      and @singer(member).warned_ticks == was.warned_ticks
  }

  claim every seat, before in old @singers {
    before.member == cue.member() or @singers[seat] == before
  }

  claim result or self == old self
  claim @tick == old @tick and @piece == old @piece
  claim every seat in 0..12 {
    if @singers[seat].sound() == :gasp { (old @singers)[seat].sound() == :gasp }
  }

  // A cue takes no time, so it neither spends air nor counts toward a warning.
  claim every seat, before in old @singers {
    @singers[seat].air == before.air and @singers[seat].warned_ticks <= before.warned_ticks
  }

  match cue {
    :breathe(member) => @singers[Int(member)].breathe()
    :cross(member, pitch) => @choices(member).has(pitch) and @singers[Int(member)].cross_to(pitch)
  }
}

// A voice tires on its last quarter of air, or its last 35% if fff is near, and then stays so for
// as long as it sings.
spec fn tires_in_time(before: Singer, after: Singer, is_early: Bool) -> Bool {
  is_low = after.air <= if is_early { 42_000 } else { 30_000 }
  after.is_tired() == (after.is_singing() and (before.is_tired() or is_low))
}

// Lets one tick pass.
pub fn Choir.advance(edit self) {
  claim @tick == old @tick + 1 and @piece == old @piece

  // Everyone who's singing pays for their own note, at the chord's loudness.
  claim every seat, before in old @singers {
    if before.is_singing() {
      @singers[seat].air == max(0, before.air - before.drain(old @loudness()))
    }
  }

  // They go on singing until their air runs out, and then gasp.
  claim every seat, before in old @singers {
    if before.is_singing() {
      @singers[seat].activity == if @singers[seat].air == 0 { :gasping(80) } else { :singing }
    }
  }

  // Nobody leaves their note unasked, except to take their next one at a change of chord.
  claim every seat, before in old @singers {
    if @tick % 200 == 0 {
      is_next_note(@piece, old @tick, before.member, before.pitch, @singers[seat].pitch)
    } else {
      @singers[seat].pitch == before.pitch
    }
  }

  claim every seat, before in old @singers {
    tires_in_time(before, @singers[seat], ticks_before_fff(@piece, @tick) <= 60)
  }

  // A warning grows only by a tick that was sung tired.
  claim every seat, before in old @singers {
    @singers[seat].warned_ticks <= if before.is_tired() { before.warned_ticks + 1 } else { 0 }
  }

  // Nobody drops out of the chord unasked without three seconds of warning, even at a change.
  claim every seat in 0..12 {
    if (old @singers)[seat].is_singing() and not @singers[seat].is_singing() {
      (old @singers)[seat].warned_ticks >= 60
    }
  }

  (loudness, is_early) = (@loudness(), is_fff_near(@piece, @tick + 1))
  changed = if (@tick + 1) % chord_ticks == 0 { some(@next_notes()) } else { none }
  for seat, edit singer in @singers {
    invariant every done in 0..seat {
      tires_in_time((old @singers)[done], @singers[done], is_early)
    }

    invariant every done in 0..seat {
      match (old @singers)[done].activity {
        :singing => @singers[done].activity is :singing | :gasping(80)
        :breathing(1) => @singers[done].activity == :singing and @singers[done].air == full_air
        :gasping(1) => @singers[done].activity == :singing and @singers[done].air == full_air / 2
        :breathing(left) => @singers[done].activity == :breathing(left - 1)
        :gasping(left) => @singers[done].activity == :gasping(left - 1)
      }
    }

    singer.advance(loudness)
    if changed is some(notes) { _ = singer.cross_to(notes[seat]) }
    if is_early { singer.brace_for_fff() }
  }

  @tick += 1
}

fn Choir.next_notes(self) -> List<Pitch> {
  claim result.size == 12 and every seat, singer in @singers {
    singer.member.can_reach(result[seat])
      and is_next_note(@piece, @tick, singer.member, singer.pitch, result[seat])
  }

  @singers.map(singer => @next_note(singer.member, singer.pitch))
}
