// Lengths and signal levels are exact decimals, so that each rounding has a chosen direction. The
// ranges are wider than any real link needs, and are tested as the files are read.

pub type Metres = Decimal(3)
pub type Decibels = Decimal(2)
pub type Factor = Decimal(6)

// Along the path. No two towers on earth can see each other from 1,000 km.
pub type Distance = Metres where 0 <= it <= 1_000_000
pub type PathLength = Metres where 1 <= it <= 1_000_000

// Of the ground, above sea level. This has room for all land, but not for -999 or -9999, which
// mapping tools write where they have no data.
pub type Elevation = Metres where -500 <= it <= 9000

// Of a tree or a dish, above the ground.
pub type Height = Metres where 0 <= it <= 1000

// How much taller the trees will get.
pub type Growth = Metres where 0 <= it <= 100

// Whether `rounded` is the least whole number that isn't below dividend / divisor.
pub spec fn is_rounded_up(rounded: Int, dividend: Int, divisor: Int) -> Bool {
  (rounded - 1) * divisor < dividend <= rounded * divisor
}

pub const light_metres_per_second = 299_792_458

// In metres.
pub fn wavelength(gigahertz: Factor) -> F64 { F64(light_metres_per_second) / 1e9 / F64(gigahertz) }

pub fn metres_text(length: Metres) -> Text { "{length.text().without_trailing_zeros()} m" }

expect metres_text(1200) == "1200 m"
expect metres_text(0) == "0 m"
expect metres_text(22.5) == "22.5 m"
