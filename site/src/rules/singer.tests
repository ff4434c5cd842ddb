import ./pitch { note }

fn after(take singer: Singer, ticks: Int, loudness: Loudness = :p) -> Singer {
  for _ in 0..ticks { singer.advance(loudness) }
  singer
}

// On his lowest note, softly, Boris spends 24 × 5 = 120 of his 120,000 a tick.
test "a singer who's left alone tires, gasps, and comes back half full" {
  boris = Singer(:boris, note("F2"))
  expect after(boris, 749).sound() == :tone(41, 0)
  expect after(boris, 750).sound() == :tone(41, 40)
  expect after(boris, 875).sound() == :tone(41, 70)
  expect after(boris, 999).sound() == :tone(41, 100)
  expect after(boris, 1000).sound() == :gasp
  expect after(boris, 1079).sound() == :gasp
  expect after(boris, 1080).sound() == :tone(41, 0)
  expect after(boris, 1080).air == 60_000
}

test "a breath takes two seconds and fills the lungs, and a second cue doesn't restart it" {
  var hana = Singer(:hana, note("F4"))
  expect hana.breathe()
  hana = after(hana, 39)
  expect hana.sound() == :breath
  expect not hana.breathe()
  hana = after(hana, 1)
  expect hana.sings(note("F4")) and hana.air == full_air
}

test "a singer crosses to either end of their range, and no further" {
  var abe = Singer(:abe, note("C3"))
  expect abe.cross_to(note("E2")) and not abe.cross_to(note("E♭2"))
  expect abe.cross_to(note("G3")) and not abe.cross_to(note("A♭3"))
  expect abe.sings(note("G3"))
}

type Height = Int where 0 <= it <= 19
type Step = breathe | cross(Height) | sing(ticks: u8, loudness: Loudness)

// As in a choir, fff is known of three seconds ahead.
fn with_notice(ticks: Int, loudness: Loudness) -> List<Loudness> {
  List.filled(if loudness == :fff { 60 } else { 0 }, Loudness.ff) + List.filled(ticks, loudness)
}

// This listens to the sound alone, and doesn't rely on the singer's own count.
test "every gasp follows three seconds of strain" (member: Member, steps: List<Step>) {
  var singer = Singer(member, member.highest), strained_ticks = 0
  for step in steps + [:sing(255, :ff), :sing(255, :ff)] {
    match step {
      :breathe => _ = singer.breathe()
      :cross(height) => _ = singer.cross_to(member.lowest + height)
      :sing(ticks, loudness) => for now in with_notice(ticks, loudness) {
        if loudness == :fff { singer.brace_for_fff() }
        before = singer.sound()
        strained_ticks = if before is :tone(_, 40..=100) { strained_ticks + 1 } else { 0 }
        singer.advance(now)
        if singer.sound() == :gasp and before != :gasp { expect strained_ticks >= 60 }
      }
    }
  }
}
