// The quantities in the manager's files. Their ranges are far beyond any real cooperative's, and
// are there to keep the arithmetic exact.

pub type Meters = Decimal(2)
pub type GramsPerLiter = Decimal(3)

// A water level. The river's and the canal's are measured from the same datum.
pub type Level = Meters where -100 <= it <= 100

pub type Salt = GramsPerLiter where 0 <= it <= 100

// All water is counted in whole liters. A millimeter of depth is one liter on each square meter.
pub type Liters = Int where 0 <= it <= 1_000_000_000_000
pub type Millimeters = Int where 0 <= it <= 1000
pub type SquareMeters = Int where 1 <= it <= 10_000_000
pub type LitersPerMinute = Int where 1 <= it <= 100_000_000

pub type FineMillimeters = Decimal(1)
pub type MillimetersPerDay = FineMillimeters where 0 <= it <= 1000
