// The values that tests draw at random.

pub type Sense = tension | compression
pub type Tenths = Int where 0 <= it <= 10
