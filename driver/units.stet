// The numbers that pass between a frame and its driver. They're in newtons, millimeters and
// seconds.

// The bounds are far beyond any machine. They keep NaN out, and the driver's arithmetic finite.
pub type Quantity = F64 where -1e12 <= it <= 1e12
pub type Positive = F64 where 1e-12 <= it <= 1e12
pub type Fraction = F64 where 0.0 < it < 1.0

// A command for a 16-bit converter. 0 closes the valve, and a positive one advances the ram.
pub const valve_full = 32_767
pub type Valve = Int where -valve_full <= it <= valve_full

// All three rise as the ram advances. The stretch is none if there's no clip-on sensor.
pub data Reading { force: Quantity, travel: Quantity, stretch: Quantity? = none }

pub type Sensor = force | travel | stretch

// Which sensor the valve is made to follow.
pub type Mode = position | force | stretch

// A reading as the driver took it, with the time since the test began. It has a stretch only if the
// clip-on was still trusted.
pub data Sample { time: Duration, force: Quantity, travel: Quantity, stretch: Quantity? }

// The size of the force, in tension or in compression.
pub fn Sample.load(self) -> F64 { @force.abs() }

pub spec fn Sample.without_stretch(self) -> Sample { Sample { ..self, stretch: none } }

// The reading that this mode controls, which for `:position` is the travel.
pub fn Sample.value(self, mode: Mode) -> Quantity? { @of(followed_sensor(mode)) }

table followed_sensor(mode: Mode) -> Sensor {
  :position => :travel
  :force    => :force
  :stretch  => :stretch
}

// The reading of one sensor, as an end condition or a limit names it.
pub fn Sample.of(self, sensor: Sensor) -> Quantity? {
  match sensor {
    :force => @force
    :travel => @travel
    :stretch => @stretch
  }
}
