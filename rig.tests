const tight = Hydraulics { null_offset: 0.0 }

// Moves slowly to a travel, with no feedback but the true position.
fn Rig.move_to(edit self, travel: F64) {
  direction = if travel > @travel { 1 } else { -1 }
  while (travel - @travel) * F64(direction) > 0.0 { @drive(direction * 300) }
}

test "the ram's speed follows the valve, after the spool's lag" {
  var rig = Rig(Machine {}, Beam { slack: 1000.0 }, tight)
  for _ in 0..1000 { rig.drive(valve_full) }
  expect rig.travel.is_near(50.0 * 0.996, 1e-6)
  expect rig.force == 0.0
}

test "a closed valve leaks" {
  var rig = Rig(Machine {}, Beam { slack: 1000.0 })
  for _ in 0..1000 { rig.drive(0) }
  expect rig.travel.is_near(0.25, 1e-6)
}

test "the pump stalls at its limit" {
  var rig = Rig(Machine {}, Beam {}, Hydraulics { stall_force: 5000.0 })
  for _ in 0..2000 { rig.drive(3000) }
  expect rig.force.is_near(5000.0, 5.0)
}

test "a beam is elastic, then yields, and unloads with a permanent bend" {
  var rig = Rig(Machine {}, Beam {}, tight)
  rig.move_to(1.05)
  expect rig.force.is_near(10_000.0, 10.0)

  // It yields at 1.575 mm, and from there takes 1.21 mm of travel for each mm of permanent bend.
  rig.move_to(2.785)
  expect rig.force.is_near(17_000.0, 10.0)
  rig.move_to(1.0)
  expect rig.force.is_near(0.0, 10.0)
}

test "wear and cracks soften a beam" {
  var worn = Rig(Machine {}, Beam { wear: 0.1 }, tight)
  worn.move_to(1.05)
  expect worn.force.is_near(9046.0, 10.0)

  var cracked = Rig(Machine {}, Beam {}, tight)
  cracked.crack(0.5)
  cracked.move_to(1.025)
  expect cracked.force.is_near(5000.0, 10.0)
}

test "a beam breaks at its deflection, and sheds its load in its collapse time" {
  var rig = Rig(Machine {}, Beam { break_deflection: 1.0, collapse_time: 10ms }, tight)
  while not rig.is_broken { rig.drive(300) }
  expect rig.force.is_near(9000.0, 20.0)
  for _ in 0..10 { rig.drive(0) }
  expect rig.force == 0.0
}

test "readings are within their noise, until the clip-on slips or comes loose" (seed: u64) {
  var rig = Rig(Machine {}, Beam {}, tight, seed)
  rig.move_to(1.05)
  reading = rig.read()
  expect reading.force.is_near(rig.force, 10.0) and reading.travel.is_near(rig.travel, 0.0005)
  expect reading.stretch is some(stretch) and stretch.is_near(0.03, 0.00022)

  rig.slip_clip(0.01)
  rig.loosen_clip()
  rig.move_to(0.0)
  expect rig.read().stretch is some(stuck) and stuck.is_near(0.04, 0.00022)
}
