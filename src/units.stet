// The quantities in the manager's files. Their ranges are far beyond any real cooperative's, and
// are there to keep the arithmetic exact.

pub type Meters = Decimal(2)
pub type GramsPerLiter = Decimal(3)

// A water level. The river's and the canal's are measured from the same datum.
pub type Level = Meters where -100 <= it <= 100

pub type Salt = GramsPerLiter where 0 <= it <= 100
