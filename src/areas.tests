import ./sheet { problems }

test "columns are found by name, and others are ignored" {
  expect parse("North_m,hectares,name,east_m\n-20.125,n/a,Old Town,1e3\n")
    == [Area { name: "Old Town", position: Position { east: 1000, north: -20.125 } }]
}

test "two areas can't share a file" {
  expect problems(() => parse("name,east_m,north_m\nMölle,0,0\nMÖLLE,1,1\n"))
    == ["cell A3: cell A2 has the same name"]
}

test "two areas can't share a gage, and that's reported along with the other bad rows" {
  text = "name,east_m,north_m\nÖ a_b,0,0\nÖ  a b,0,0\nö_A B,0,0\nÖ A_B,0,0\n"
  expect problems(() => parse(text, needs_gages: true)) == [
    "cell A4: cell A2 has the same name as a SWMM gage, where each space becomes _",
    "cell A5: cell A2 has the same name",
  ]
}

test "a position has to be a number" {
  east = each("nan", "inf", "1e9", "3 km")
  expect problems(() => parse("name,east_m,north_m\na,{east},0\n"))
    == ["cell B2: expected meters, from -100000000 to 100000000, but found \"{east}\""]
}

expect problems(() => parse("name,east_m,north_m\n../a,0,0\n"))[0]
  .starts_with("cell A2: expected a name")

expect problems(() => parse("name,east_m\na,0\n")) == [`no column has the heading "north_m"`]

expect problems(() => parse("name,east_m,north_m,Name\na,0,0,b\n"))
  == ["cell D1: cell A1 has the same heading"]

fn rows_look_like_degrees(rows: Str) -> Bool {
  look_like_degrees(parse("name,east_m,north_m\n{rows}"))
}

test rows_look_like_degrees {
  "a,12,55"                            => false
  "a,0,0\nb,-0,0.0"                    => false
  "a,-0.13,51.5\nb,0.12,51.5"          => true
  "a,0,0\nb,0,4.99999999999999"        => true
  "a,3.2,0\nb,8.2,1"                   => false
  "a,0,524283.2\nb,1,524288.2"         => false
  "a,99999995.000001,0\nb,100000000,0" => true
}
