// The twelve members of the choir, from the lowest voice to the highest.
import ./pitch { Pitch }

pub type Section = bass | tenor | alto | soprano

// Their initials run from A to L, which gives each a key. They begin with different amounts of air,
// so that they don't all tire at once.
pub table Member | title: Str | section: Section | lowest: Pitch | highest: Pitch
    | first_air_percent: Int {
  abe   | "Abe"   | :bass    | 40 | 55 | 72
  boris | "Boris" | :bass    | 41 | 57 | 100
  caleb | "Caleb" | :bass    | 42 | 60 | 84
  dev   | "Dev"   | :tenor   | 48 | 64 | 92
  emil  | "Emil"  | :tenor   | 49 | 67 | 64
  felix | "Felix" | :tenor   | 51 | 69 | 96
  greta | "Greta" | :alto    | 53 | 71 | 80
  hana  | "Hana"  | :alto    | 55 | 72 | 48
  ines  | "Ines"  | :alto    | 57 | 74 | 100
  june  | "June"  | :soprano | 60 | 77 | 88
  kira  | "Kira"  | :soprano | 61 | 79 | 76
  lucia | "Lucia" | :soprano | 62 | 81 | 100
}

pub fn Member.initial(self) -> Str {
  claim result.size == 1 and result[0] == 'a' + Int(self)

  @name.first_bytes(1)
}

pub fn Member.can_reach(self, pitch: Pitch) -> Bool { @lowest <= pitch <= @highest }
