// Picks out a single force reading that no specimen could have given.
//
// Such a reading is passed over in one of two ways. What judges the specimen isn't shown it at all,
// and what needs a force on every tick is given the `believed` sample.

import ./machine { Machine }
import ./units { Quantity, Sample }

pub type StrayWatch {
  pub readonly is_stray: Bool = false,  // Whether the newest reading is.

  // The newest reading that isn't.
  pub readonly force: Quantity,
  pub readonly travel: Quantity,
}

pub fn StrayWatch.new(first: Sample) -> StrayWatch {
  StrayWatch { force: first.force, travel: first.travel }
}

// A reading is stray if it's further from zero than the ram could have made it, even on a rigid
// specimen. The next is always believed, so that a load that stays is never ignored.
pub fn StrayWatch.observe(edit self, machine: Machine, now: Sample) {
  push = now.force.sign() * (now.travel - @travel) + 2.0 * machine.travel_noise
  most = @force.abs() + machine.frame_stiffness * max(push, 0.0) + 2.0 * machine.force_noise
  @is_stray = not @is_stray and now.force.abs() > most
  if not @is_stray { (@force, @travel) = (now.force, now.travel) }
}

// The newest sample, with the force before it in place of a stray one.
pub fn StrayWatch.believed(self, now: Sample) -> Sample { Sample { ..now, force: @force } }
