// Reads the drainage areas.
import ./names { Name, Names }
import ./sheet { Cell, Sheet }
import ./travel { Meters, Position }

// A city is less than this many degrees across, and more than this many meters.
pub const min_span = 5.0

pub data Area { name: Name, position: Position }

// The name of an area's rain gage in SWMM, where a space would end it.
pub fn gage_name(area_name: Str) -> Text { area_name.replace(" ", "_") }

// Other columns are ignored, since an export from a map usually has many.
pub fn parse(text: Str, needs_gages: Bool = false) -> List<Area> {
  source = Sheet.parse(text)
  name = source.column("name")
  east = source.column("east_m")
  north = source.column("north_m")

  var used = Names(), gages = Names()
  source.read_rows(row => {
    area_name = used.add(row.cell(name))
    if needs_gages { add_gage(edit gages, row.cell(name)) }
    Area {
      name: area_name,
      position: Position { east: meters(row.cell(east)), north: meters(row.cell(north)) },
    }
  })
}

fn add_gage(edit gages: Names, cell: Cell) {
  if gages.reserve(gage_name(cell.text), cell) is some(first) {
    fail cell.refusal("cell {first} has the same name as a SWMM gage, where each space becomes _")
  }
}

fn meters(cell: Cell) -> Meters {
  if cell.text.to_float() is some(number) and Meters.of(number) is some(meters) { return meters }
  fail cell.expected("meters, from -100000000 to 100000000")
}

// Areas that are all at one point don't, since they have no delays in any unit.
pub fn look_like_degrees(areas: [Area]) -> Bool {
  areas.any(area => area.position != areas[0].position)
    and is_narrow(areas.map(area => area.position.east))
    and is_narrow(areas.map(area => area.position.north))
}

fn is_narrow(coordinates: [Meters]) -> Bool {
  require not coordinates.is_empty()

  (low, high) = (coordinates.min() else never, coordinates.max() else never)

  // As floats, 3.2 and 8.2 are a little less than 5 apart, so allow for the error in reading them.
  high - low < min_span - F64.epsilon() * (low.abs() + high.abs())
}
