// Reads the drainage areas.
import ./names { Name, Names }
import ./sheet { Cell, Sheet }
import ./travel { Meters, Position }

pub data Area { name: Name, position: Position }

// Other columns are ignored, since an export from a map usually has many.
pub fn parse(text: Str) -> List<Area> {
  source = Sheet.parse(text)
  name = source.column("name")
  east = source.column("east_m")
  north = source.column("north_m")

  var used = Names()
  source.read_rows(row => Area {
    name: used.add(row.cell(name)),
    position: Position { east: meters(row.cell(east)), north: meters(row.cell(north)) },
  })
}

fn meters(cell: Cell) -> Meters {
  if cell.text.to_float() is some(number) and Meters.of(number) is some(meters) { return meters }
  fail cell.expected("meters, from -100000000 to 100000000")
}
