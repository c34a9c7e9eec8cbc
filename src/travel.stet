// Works out when a moving storm reaches each place. Its front is a straight line, square to its
// path.
import ./units { Delay }

// A coordinate on a flat map grid, such as UTM.
pub type Meters = F64 where -100_000_000 <= it <= 100_000_000

// A compass bearing in degrees: 0 is north and 90 is east.
pub type Bearing = F64 where 0 <= it <= 360

pub type KilometersPerHour = F64 where it > 0

pub data Position { east: Meters, north: Meters }

// `from` is where the storm comes from, as with the direction of a wind.
pub data Motion { from: Bearing, speed: KilometersPerHour }

// The storm would take more than a year to cross.
pub data TooSlow {}

// The delay at each position, to the nearest second, counted from the first that the storm reaches.
pub fn delays(positions: [Position], motion: Motion) -> List<Delay> {
  require not positions.is_empty()
  claim if succeeds { result.size == positions.size }

  angle = motion.from.to_radians()
  distances = positions.map(place => -(place.east * angle.sin() + place.north * angle.cos()))
  nearest = distances.min() else never
  distances.map(distance => {
    seconds = (distance - nearest) * 3.6 / motion.speed
    Delay(seconds.round().to_int(0, 60 * units.minutes_in_year) else fail TooSlow {})
  })
}
