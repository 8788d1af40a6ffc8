// Measures how far the specimen has deflected while the stretch changed by no more than its noise.

import ./machine { Machine }
import ./span { Span }

pub type Standstill { stretch: Span<F64>, deflection: Span<F64> }

pub fn Standstill.new(stretch: F64, deflection: F64) -> Standstill {
  Standstill { stretch: Span(stretch), deflection: Span(deflection) }
}

// It starts afresh once the stretch has moved.
pub fn Standstill.next(self, machine: Machine, stretch: F64, deflection: F64) -> Standstill {
  seen = @stretch.including(stretch)
  if seen.width() > 2.0 * machine.stretch_noise { return Standstill(stretch, deflection) }
  Standstill { stretch: seen, deflection: @deflection.including(deflection) }
}

// How much less the stretch has changed than it would have at this ratio to the deflection.
pub fn Standstill.shortfall(self, ratio: F64) -> F64 {
  ratio * @deflection.width() - @stretch.width()
}
