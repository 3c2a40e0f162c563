// The lengths, volumes and weights that the input may give.

// These ranges are far wider than any real volcano needs. They keep a lobe to at least a liter, and
// every volume within an Int.
pub type Meters = F64 where 0.1 <= it <= 10_000.0
pub type CubicMeters = F64 where 1.0 <= it <= 1e13
pub type Spread = F64 where 0.0 <= it <= 1e6
pub type Radius = F64 where 0.0 <= it <= 10_000.0
pub type Weight = F64 where 0.0 < it <= 1e9
