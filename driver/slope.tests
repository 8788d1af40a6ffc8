import random

// Its stride is 0.01 mm.
fn stiffness_fit() -> Slope {
  Slope(
    Machine {},
    Scale { floor: 500.0, ceiling: 200_000.0, noise: 10.0 },
    travel: 0.0,
    reading: 0.0,
  )
}

// Moves on by some strides along a line.
fn Slope.follow(edit self, slope: F64, strides: Size) {
  for _ in 0..strides { _ = @observe(@travel + 0.011, @reading + slope * 0.011) }
}

data Move { microns: u8, is_back: Bool, slope: u16 }

test "it agrees with weighted least squares that's worked out afresh" (moves: List<Move>) {
  var fit = stiffness_fit(), travel = 0.0, force = 0.0, pairs = List<(F64, F64)>()
  for move in moves {
    run = (F64(move.microns) + 11.0) / if move.is_back { -1000.0 } else { 1000.0 }
    rise = run * F64(move.slope)
    (travel, force) = (travel + run, force + rise)
    pairs.push((run, rise))
    expect fit.observe(travel, force) is some(own) and own.is_near(F64(move.slope), 1e-3)

    var squares = 0.9.powi(pairs.size) * 0.01 * 0.01 / 100.0
    var products = squares * 200_000.0
    for at, (x, y) in pairs {
      weight = 0.9.powi(pairs.size - 1 - at)
      squares += weight * x * x
      products += weight * x * y
    }

    expect fit.value.is_near(products / squares, 1e-3)
  }
}

test "it follows a specimen that softens" {
  var fit = stiffness_fit()
  fit.follow(10_000.0, 9)
  expect fit.settled_value() is none
  fit.follow(10_000.0, 30)
  expect fit.settled_value() is some(found) and found.is_near(10_000.0, 10.0)
  fit.follow(2000.0, 50)
  expect fit.value.is_near(2000.0, 50.0)
}

test "the noise of a long hold changes nothing" (seed: u64) {
  var fit = stiffness_fit(), rng = random.new(seed)
  fit.follow(10_000.0, 40)
  before = fit
  for _ in 0..5000 {
    _ = fit.observe(before.travel + rng.float() * 0.001, before.reading + rng.float() * 20.0)
  }

  expect fit == before
}

test "a crack counts for no more than one soft sample" {
  var fit = stiffness_fit()
  fit.follow(10_000.0, 100)
  fit.follow(-150_000.0, 1)
  expect fit.value.is_near(8818.0, 10.0)
}
