// When a voice tires, and why that's always three seconds or more before it gasps.
//
// A voice tires on its last quarter of air, which is 30,000. Up to ff nobody spends more than 430 a
// tick, so that lasts over 69 ticks, and the warning needs 60.
//
// At fff they may spend 602, and a quarter could be gone in 50 ticks. So a voice then tires with
// 1.4 times as much left, which is 42,000, and lasts just as long.
//
// That alone would fail someone who reached an fff chord with less than 42,000, and wasn't yet
// tired. So the early tiring begins three seconds ahead of the chord, when `is_fff_near`. On each
// such tick `Choir.advance` calls `Singer.brace_for_fff`, which sets `tired_early` for anyone who's
// that low. It stays set until they breathe, so a warning is never taken back.
//
// The proof follows the same steps. A Singer's own claim covers every loudness up to ff. For fff, a
// Choir claims that each singer `is_ready_for_fff` in the `ticks_before_fff` that are left.
//
// Claims write out README.md's numbers on purpose, so that a slip in a constant can't change the
// rule along with the code. A warning is 60 ticks and a chord 200, and a voice tires at 30_000 or
// 42_000.
import ./pieces { Piece, ticks_until_change }
import ./singer { Singer, full_air }
import ./ticks { ticks_per_second }

pub const shortest_warning = 3 * ticks_per_second
pub const tired_air = full_air / 4
pub const early_tired_air = tired_air * 14 / 10

// These are the most air that one tick can take, which is Lucia's on A5, 19 semitones up her range.
// By `Singer.drain` that's 24 + 19 times the effort, which is 10 at ff and 14 at fff. Only claims
// use them, and they're written out so that a change to the drain fails its claim.
pub const fastest_ff_drain = 430
pub const fastest_fff_drain = 602

// Whether it's fff now, or will be within the time that a warning takes.
pub fn is_fff_near(piece: Piece, tick: Size) -> Bool {
  claim result == (ticks_before_fff(piece, tick) <= 60)

  piece.chord_at(tick).loudness == :fff
    or (ticks_until_change(tick) <= shortest_warning and piece.chord_after(tick).loudness == :fff)
}

// It's at least this long until fff is sung. Looking one chord ahead is enough for a warning.
pub spec fn ticks_before_fff(piece: Piece, tick: Size) -> Int {
  if piece.chord_at(tick).loudness == :fff { return 0 }
  next = piece.chords()[(tick / 200 + 1) % piece.chords().size]
  200 - tick % 200 + if next.loudness == :fff { 0 } else { 200 }
}

// Whether they'll have given their whole warning before they gasp, if fff comes in this many ticks
// and they're sent to the top of their range.
pub spec fn is_ready_for_fff(who: Singer, ticks: Int) -> Bool {
  if who.is_tired() {
    // Either their warning will be over by then, or they have the air to finish it at fff.
    who.warned_ticks + ticks >= shortest_warning
      or who.air + (who.warned_ticks + 1) * fastest_fff_drain > early_tired_air
  } else {
    // They can wait to tire while they breathe in, while fff is far off, or while they have plenty.
    not who.is_singing() or ticks > shortest_warning or who.air > early_tired_air
  }
}
