// One singer's lungs and voice. Only this file can change a Singer, so its claims hold everywhere.
// warning.stet explains when a voice tires.
import ./members { Member }
import ./pitch { Pitch }
import ./ticks { ticks_per_second }
import ./warning {
  early_tired_air, fastest_ff_drain, fastest_fff_drain, is_ready_for_fff, shortest_warning,
  tired_air,
}

pub const full_air = 120_000
pub const breath_ticks = 2 * ticks_per_second

// A gasp takes twice as long as a breath that was granted, and only half fills the lungs.
const gasp_ticks = 2 * breath_ticks
const air_after_gasp = full_air / 2

// Strain starts well above zero, so that the warning can be heard from its first moment.
pub const first_strain = 40

pub type Air = Int where 0 <= it <= full_air
pub type Strain = Int where 0 <= it <= 100
pub type TicksLeft = Int where 1 <= it <= gasp_ticks

pub table Loudness | word: Str    | effort: Int {
  p                | "soft"       | 5
  mp               | "gentle"     | 6
  mf               | "full"       | 7
  f                | "loud"       | 8
  ff               | "very loud"  | 10
  fff              | "thunderous" | 14
}

pub type Activity = singing | breathing(TicksLeft) | gasping(TicksLeft)

// What a listener hears from one singer. The more strain, the breathier and flatter the tone.
pub type Sound = tone(pitch: Pitch, strain: Strain) | breath | gasp

pub type Mood = easy | tired | breathing | gasping

pub fn Sound.mood(self) -> Mood {
  match self {
    :tone(_, 0) => :easy
    :tone(_, _) => :tired
    :breath => :breathing
    :gasp => :gasping
  }
}

// While they breathe in, `pitch` is the note that they'll come back on. `warned_ticks` is how long
// they've been sounding tired without a break, and `tired_early` says that fff has tired them.
pub type Singer {
  pub readonly member: Member,
  pub readonly pitch: Pitch,
  pub readonly air: Air,
  pub readonly activity: Activity = :singing,
  pub readonly warned_ticks: Size = 0,
  pub readonly tired_early: Bool = false,
}
  claim @member.lowest <= @pitch <= @member.highest
  claim if @activity == :singing { @air > 0 }
  claim if @tired_early { @activity == :singing and @air <= early_tired_air }
  claim if not @is_tired() { @warned_ticks == 0 }
  // Up to ff, the last quarter of the air can't be spent faster than the warning is given.
  claim if @activity == :singing and @warned_ticks < shortest_warning {
    @air + (@warned_ticks + 1) * fastest_ff_drain > tired_air
  }

pub fn Singer.new(member: Member, pitch: Pitch) -> Singer {
  require member.can_reach(pitch)

  Singer { member, pitch, air: full_air / 100 * member.first_air_percent }
}

pub fn Singer.is_singing(self) -> Bool { @activity == :singing }

pub fn Singer.is_tired(self) -> Bool { @is_singing() and (@air <= tired_air or @tired_early) }

pub fn Singer.sings(self, pitch: Pitch) -> Bool { @is_singing() and @pitch == pitch }

// How long they've been breathing in.
pub fn Singer.silent_ticks(self) -> Int {
  match @activity {
    :singing => 0
    :breathing(left) => breath_ticks - left
    :gasping(left) => gasp_ticks - left
  }
}

pub fn Singer.sound(self) -> Sound {
  claim (result is :tone(_, _)) == (@activity == :singing)
  claim (result == :gasp) == (@activity is :gasping(_))
  claim if result is :tone(pitch, strain) {
    pitch == @pitch
      and @member.lowest <= pitch <= @member.highest
      and (if @is_tired() { strain >= first_strain } else { strain == 0 })
  }

  match @activity {
    :singing if @air > tired_air => :tone(@pitch, if @tired_early { first_strain } else { 0 })
    :singing => :tone(@pitch, 100 - (100 - first_strain) * @air / tired_air)
    :breathing(_) => :breath
    :gasping(_) => :gasp
  }
}

// The air that one tick of singing takes. A note is high or low for the voice that sings it.
pub fn Singer.drain(self, loudness: Loudness) -> Int {
  claim 0 < result <= if loudness == :fff { fastest_fff_drain } else { fastest_ff_drain }

  (24 + @pitch - @member.lowest) * loudness.effort
}

pub proof fn higher_notes_take_more_air(low: Singer, high: Singer, loudness: Loudness) {
  require low.member == high.member and low.pitch < high.pitch
  claim low.drain(loudness) < high.drain(loudness)
}

pub proof fn louder_notes_take_more_air(singer: Singer, soft: Loudness, loud: Loudness) {
  require Int(soft) < Int(loud)
  claim singer.drain(soft) < singer.drain(loud)
}

pub proof fn fff_takes_two_fifths_more_air_than_ff(singer: Singer) {
  claim 10 * singer.drain(:fff) == 14 * singer.drain(:ff)
}

// Grants a breath. Returns false if they're breathing in already.
pub fn Singer.breathe(edit self) -> Bool {
  claim result == old @is_singing()
  claim if result { @activity == :breathing(breath_ticks) } else { self == old self }
  claim @member == old @member and @pitch == old @pitch and @air == old @air

  if not @is_singing() { return false }
  @activity = :breathing(breath_ticks)
  @warned_ticks = 0
  @tired_early = false
  true
}

// Returns false if the note is out of their range, or is the one that they have.
pub fn Singer.cross_to(edit self, pitch: Pitch) -> Bool {
  claim result == (@member.lowest <= pitch <= @member.highest and pitch != old @pitch)
  claim @pitch == if result { pitch } else { old @pitch }
  claim @member == old @member and @activity == old @activity
  claim @air == old @air and @warned_ticks == old @warned_ticks

  if pitch == @pitch or not @member.can_reach(pitch) { return false }
  @pitch = pitch
  true
}

// Someone who's low on air tires now, and stays so until they breathe, however soft it gets.
pub fn Singer.brace_for_fff(edit self) {
  if @is_singing() and @air <= early_tired_air { @tired_early = true }
}

// Lets one tick pass.
pub fn Singer.advance(edit self, loudness: Loudness) {
  proved require loudness != :fff or is_ready_for_fff(self, 0)
  spec was_singing = old @is_singing()
  claim @member == old @member and @pitch == old @pitch

  // Singing spends air, so nobody takes any in while they sing.
  claim if was_singing { @air == max(0, old @air - old @drain(loudness)) }

  // They gasp just when their air runs out, and never without a long enough warning.
  claim (@sound() == :gasp and old @sound() != :gasp) == (was_singing and @air == 0)
  claim if was_singing and not @is_singing() { old @warned_ticks >= shortest_warning }
  claim @warned_ticks == if old @is_tired() and @is_singing() { old @warned_ticks + 1 } else { 0 }

  // A breath ends with full lungs. A gasp lasts four seconds, and ends with half.
  claim match old @activity {
    :singing => @activity == if @air == 0 { :gasping(80) } else { :singing }
    :breathing(1) => @activity == :singing and @air == full_air
    :gasping(1) => @activity == :singing and 2 * @air == full_air
    :breathing(left) => @activity == :breathing(left - 1)
    :gasping(left) => @activity == :gasping(left - 1)
  }

  match @activity {
    :singing => @spend_air(loudness)
    :breathing(1) => self = Singer { member: @member, pitch: @pitch, air: full_air }
    :gasping(1) => self = Singer { member: @member, pitch: @pitch, air: air_after_gasp }
    :breathing(left) => {
      @air += (full_air - @air) / left
      @activity = :breathing(left - 1)
    }
    :gasping(left) => {
      @air += (air_after_gasp - @air) / left
      @activity = :gasping(left - 1)
    }
  }
}

fn Singer.spend_air(edit self, loudness: Loudness) {
  require @is_singing()
  proved require loudness != :fff or is_ready_for_fff(self, 0)

  air_left = @air - @drain(loudness)
  if air_left <= 0 {
    self = Singer { member: @member, pitch: @pitch, air: 0, activity: :gasping(gasp_ticks) }
    return
  }

  if @is_tired() { @warned_ticks += 1 }
  @air = air_left
}
