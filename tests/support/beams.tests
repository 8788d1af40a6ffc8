// The beams that tests draw, and what each mode reads on them.

import beamrig { Mode }
import beamrig/rig { Beam }
import /tests/support/bench { Bench }
import /tests/support/draws { Sense }

pub type Kind = soft | usual | stiff | yielding | wearing

pub table beam_of(kind: Kind) -> Beam {
  :soft     => Beam { stiffness: 3000.0 }
  :usual    => Beam {}
  :stiff    => Beam { stiffness: 30_000.0 }
  :yielding => Beam { yield_force: 7000.0, hardening: 3000.0 }
  :wearing  => Beam { wear: 0.03 }
}

// The beam only breaks when it's told to.
pub fn bench_of(beam: Beam, collapse_time: Duration, seed: u64) -> Bench {
  Bench(Beam { ..beam, break_deflection: 100.0, collapse_time }, seed)
}

// The stiffness of the beam, new and elastic, and the default frame together.
pub fn in_series(beam: Beam) -> F64 { 1.0 / (1.0 / beam.stiffness + 1.0 / 200_000.0) }

// The mode's value when the beam, new and elastic, carries this force.
pub fn value_at(beam: Beam, mode: Mode, force: F64) -> F64 {
  match mode {
    :position => force / in_series(beam)
    :force => force
    :stretch => beam.stretch_ratio * force / beam.stiffness
  }
}

// The same at 10,000 N.
pub fn full_scale(kind: Kind, mode: Mode, sense: Sense) -> F64 {
  value_at(beam_of(kind), mode, sense.sign * 10_000.0)
}
