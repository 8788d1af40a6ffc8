// The values that tests draw at random.

// The way that the ram loads the beam.
pub table Sense | sign: F64 {
  tension       | 1.0
  compression   | -1.0
}

pub type Tenths = Int where 0 <= it <= 10
pub type SignedTenths = Int where -10 <= it <= 10
pub type Percent = Int where 1 <= it <= 100
pub type Level = Int where 1 <= it <= 8

// Each tenth adds the same amount.
pub fn between(low: F64, high: F64, tenths: Tenths) -> F64 {
  low + (high - low) * F64(tenths) / 10.0
}

// Each tenth multiplies it by the same factor.
pub fn log_between(low: F64, high: F64, tenths: Tenths) -> F64 {
  low * (high / low).pow(F64(tenths) / 10.0)
}
