// The quantities that the rest of the program works in. Their ranges are far beyond any real storm,
// and are there so that the arithmetic is exact and can't overflow.

pub const minutes_in_year = 366 * 24 * 60

// A depth of rain, in hundredths of a millimeter. The wettest year on record had 26 meters.
pub type Depth = Int where 0 <= it <= 10_000_000

// A depth that hasn't been rounded to a hundredth. A hundredth is about a billion of these, so even
// a year of minutes is off by far less than one. It's a power of two so that floats scale exactly.
pub type FineDepth = Int where 0 <= it <= 10_000_000 * hundredth

pub const hundredth = 1 << 30

// A length of time, such as a storm's duration or a time step.
pub type Minutes = Int where 1 <= it <= minutes_in_year

// The seconds that a storm takes to reach an area.
pub type Delay = Int where 0 <= it <= 60 * minutes_in_year

pub type TwoPlaces = Decimal(2)

// A return period, which is the average time between storms of some size. Longer is rarer.
pub type Years = TwoPlaces where 0 < it <= 1_000_000

// The rate of rain in millimeters an hour, to the nearest hundredth.
pub fn intensity(depth: Depth, minutes: Minutes) -> TwoPlaces {
  TwoPlaces.units(depth * 60).div(minutes, :half_up)
}

// Formats a depth in millimeters, as in 12.50.
pub fn depth_text(depth: Depth) -> Text { TwoPlaces.units(depth).text() }

// Formats a number without needless zeros, as in 25 or 2.5.
pub fn short_text(number: TwoPlaces) -> Text { number.text().without_trailing_zeros() }

expect depth_text(1250) == "12.50"
expect depth_text(7) == "0.07"
expect short_text(100) == "100"
expect short_text(2.5) == "2.5"
