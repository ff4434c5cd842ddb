// Balances the noise of the singers' breath, so that a new warning is heard over the rest.

// A voice leaks air as it sings, takes it in with a breath or a gasp, and lets out a rush of it as
// it falters, which is its warning.
pub data Airflow { leak: F64 = 0.0, intake: F64 = 0.0, falter: F64 = 0.0 }

// What to multiply each kind of airflow by.
pub data Balance { leak: F64 = 1.0, intake: F64 = 1.0, falter: F64 = 1.0 }

// The whole choir leaks no more than two spent voices, and draws in no harder than one full gasp.
// To be heard over more than that, a warning would have to drown the chord.
const most_leak = 1.0
const most_intake = 3.0

pub fn Balance.new(flows: [Airflow]) -> Balance {
  // Noises add up by their power.
  leak = flows.sum(flow => flow.leak * flow.leak).sqrt()
  intake = flows.sum(flow => flow.intake * flow.intake).sqrt()
  falter = flows.sum(flow => flow.falter * flow.falter).sqrt()

  // A warning grows with the noise around it. An intake is deeper than a leak, and hides less.
  din = (2.0 * min(leak, most_leak)).hypot(0.8 * min(intake, most_intake))
  Balance {
    leak: most_leak / max(leak, most_leak),
    intake: most_intake / max(intake, most_intake),
    falter: din.hypot(1.0) / max(falter, 1.0),
  }
}

pub fn Balance.mix(self, flow: Airflow) -> F64 {
  @leak * flow.leak + @intake * flow.intake + @falter * flow.falter
}
