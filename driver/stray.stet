// Picks out a single force reading that no specimen could have given.

import ./machine { Machine }
import ./units { Quantity, Reading }

pub type StrayWatch {
  pub readonly is_stray: Bool = false,  // Whether the newest reading is.

  // The newest reading that isn't.
  pub readonly force: Quantity,
  pub readonly travel: Quantity,
}

pub fn StrayWatch.new(first: Reading) -> StrayWatch {
  StrayWatch { force: first.force, travel: first.travel }
}

// A reading is stray if it's further from zero than the ram could have made it, even on a rigid
// specimen. The next is always believed, so that a load that stays is never ignored.
pub fn StrayWatch.observe(edit self, machine: Machine, reading: Reading) {
  push = reading.force.sign() * (reading.travel - @travel) + 2.0 * machine.travel_noise
  most = @force.abs() + machine.frame_stiffness * max(push, 0.0) + 2.0 * machine.force_noise
  @is_stray = not @is_stray and reading.force.abs() > most
  if not @is_stray { (@force, @travel) = (reading.force, reading.travel) }
}
