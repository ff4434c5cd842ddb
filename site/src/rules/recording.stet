// A performance from its first tick, with what's needed to judge it and to hear it again.
import ./choir { Choir, Cue }
import ./holes { Hole, are_tidy, goes_missing, is_marked, mark_holes }
import ./performed { after_cue, arriving, later_cues_are_unheard, performed }
import ./pieces { Piece }
import ./pitch { Pitch }
import ./singer { Singer }
import ./ticks { ticks_per_second }

// The chord falls apart once it has been broken for this long in all.
pub const grace_ticks = 10 * ticks_per_second
const ticks_between_bookmarks = 100

pub data TimedCue { tick: Size, cue: Cue }

// A time for which one note was held by the same number of voices.
pub data Stretch { pitch: Pitch, from: Int, to: Int, voices: Int, is_strained: Bool }

// `choir` is at the latest tick, and `uncued` has its singers before that tick's cues. The
// bookmarks are earlier choirs, which save a replay from starting at the top each time.
pub type Recording {
  pub readonly choir: Choir,
  pub readonly cues: List<TimedCue> = [],
  pub readonly holes: List<Hole> = [],
  pub readonly stretches: List<Stretch> = [],
  pub readonly broken_ticks: Int = 0,
  pub readonly unbroken_ticks: Int = 0,
  pub readonly longest_unbroken: Int = 0,
  pub readonly gasps: Int = 0,
  uncued: List<Singer>,
  bookmarks: List<Choir>,
}
  claim are_tidy(@holes, @choir.tick)
  // The cues are in order, and they alone account for the choir and for each bookmark.
  claim every later, given in @cues {
    given.tick <= @choir.tick and every earlier in 0..later { @cues[earlier].tick <= given.tick }
  }
  claim performed(@choir.piece, @cues, @choir.tick) == some(@choir)
  claim @bookmarks.size == @choir.tick / ticks_between_bookmarks + 1
  claim every index, bookmark in @bookmarks {
    bookmark.tick == index * ticks_between_bookmarks
      and arriving(@choir.piece, @cues, bookmark.tick) == some(bookmark)
  }
  // The marked holes are just the notes that are missing from the replay.
  claim every tick in 0..@choir.tick {
    performed(@choir.piece, @cues, tick) is some(sung)
      and every pitch: Pitch { is_marked(@holes, pitch, tick) == sung.lacks(pitch) }
  }
  claim 0 <= @broken_ticks <= @choir.tick and (@broken_ticks == 0) == @holes.is_empty()
  // Once a tick has been sung, nothing changes it.
  claim every method {
    every tick in 0..old @length() { @sung_at(tick) == (old self).sung_at(tick) }
  }

pub spec fn Recording.sung_at(self, tick: Int) -> Choir? { performed(@choir.piece, @cues, tick) }

pub fn Recording.new(piece: Piece) -> Recording {
  choir = Choir(piece)
  Recording { choir, uncued: choir.singers, bookmarks: [choir] }
}

pub fn Recording.length(self) -> Size { @choir.tick }

pub fn Recording.has_fallen_apart(self) -> Bool { @broken_ticks >= grace_ticks }

pub fn Recording.opens_hole_at(self, tick: Int) -> Bool {
  claim result == any pitch: Pitch { goes_missing(@holes, pitch, tick) }

  @holes.any(hole => hole.from == tick)
}

// This rounds down, so that only a performance with no holes gets 100.
pub fn Recording.percent_whole(self) -> Int {
  claim 0 <= result <= 100 and (result == 100) == @holes.is_empty()

  if @length() == 0 { 100 } else { (@length() - @broken_ticks) * 100 / @length() }
}

// Returns false if the choir can't follow the cue, which then isn't recorded.
pub fn Recording.give(edit self, cue: Cue) -> Bool {
  claim some(@choir) == after_cue(old @choir, cue)
  claim result == (@choir != old @choir)
  claim @cues == if result { old @cues + [TimedCue { tick: @length(), cue }] } else { old @cues }
  claim @holes == old @holes and @broken_ticks == old @broken_ticks

  if not @choir.follow(cue) { return false }
  @cues.push(TimedCue { tick: @choir.tick, cue })
  true
}

// Records what's being sung, and lets one tick pass.
pub fn Recording.advance(edit self) {
  spec was_whole = old @choir.is_whole()
  claim @sung_at(old @length()) == some(old @choir)
  claim @broken_ticks == old @broken_ticks + (if was_whole { 0 } else { 1 })
  claim @unbroken_ticks == if was_whole { old @unbroken_ticks + 1 } else { 0 }
  claim @longest_unbroken == max(old @longest_unbroken, @unbroken_ticks)
  claim @holes.size >= old @holes.size and @length() == old @length() + 1
  claim @opens_hole_at(old @length()) == (@holes.size > old @holes.size)
  claim every pitch: Pitch, tick: Int {
    is_marked(@holes, pitch, tick)
      == (is_marked(old @holes, pitch, tick)
        or (tick == old @length() and (old @choir).missing_notes().has(pitch)))
  }

  if @choir.is_whole() {
    @unbroken_ticks += 1
  } else {
    @unbroken_ticks = 0
    @broken_ticks += 1
  }

  @longest_unbroken = max(@longest_unbroken, @unbroken_ticks)
  mark_holes(edit @holes, @choir, @uncued)
  prove if @holes.size > old @holes.size { @holes[old @holes.size].from == @choir.tick }
  for pitch in @choir.piece.open_notes(@choir.tick) { trace_note(edit @stretches, @choir, pitch) }

  before = @choir.singers
  @choir.advance()
  @uncued = @choir.singers
  @gasps += before.count(
    singer => singer.is_singing() and not @choir.singer(singer.member).is_singing()
  )
  if @choir.tick % ticks_between_bookmarks == 0 { @bookmarks.push(@choir) }
}

fn trace_note(edit stretches: List<Stretch>, choir: Choir, pitch: Pitch) {
  voices = choir.voices_on(pitch)
  if voices == 0 { return }
  is_strained = choir.singers.any(singer => singer.pitch == pitch and singer.is_tired())
  if edit stretches.last_where(stretch => stretch.pitch == pitch) is some(last)
      and (last.to, last.voices, last.is_strained) == (choir.tick, voices, is_strained) {
    last.to += 1
    return
  }

  stretches.push(Stretch { pitch, from: choir.tick, to: choir.tick + 1, voices, is_strained })
}

// The choir as it sounded at an earlier tick, after that tick's cues.
pub fn Recording.choir_at(self, tick: Size) -> Choir {
  require tick <= @length()
  claim some(result) == @sung_at(tick)

  var choir = @bookmarks[tick / ticks_between_bookmarks]
  first = @cues.partition_point(given => given.tick < choir.tick)
  end = @cues.partition_point(given => given.tick <= tick)

  // The bookmark depends only on the cues before `first`, and the answer on those before `end`.
  proof later_cues_are_unheard(@choir.piece, @cues, first, choir.tick - 1)
  proof later_cues_are_unheard(@choir.piece, @cues, end, tick)
  var next = first
  while next < end or choir.tick < tick {
    invariant first <= next <= end and choir.tick <= tick
    invariant every index, given in @cues {
      if index < next { given.tick <= choir.tick } else { given.tick >= choir.tick }
    }

    invariant performed(@choir.piece, @cues[..next], choir.tick) == some(choir)

    if next < end and @cues[next].tick == choir.tick {
      _ = choir.follow(@cues[next].cue)
      next += 1
    } else {
      choir.advance()
    }
  }

  choir
}
