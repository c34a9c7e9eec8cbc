fn later(start: Str, minutes: Int) -> Text? { text(try Time.of((try parse(start)) + minutes)) }

test later {
  "2027-06-01T08:00", 5  => "2027-06-01 08:05"
  "2027-12-31T23:59", 1  => "2028-01-01 00:00"
  "2028-02-28T23:50", 10 => "2028-02-29 00:00"
  "2000-02-28T23:50", 10 => "2000-02-29 00:00"
  "2100-02-28T23:50", 10 => "2100-03-01 00:00"
  "1900-02-28T23:50", 10 => "1900-03-01 00:00"
  "1969-12-31T23:58", 1  => "1969-12-31 23:59"
  "1900-01-01T00:00", 0  => "1900-01-01 00:00"
  "9999-12-31T23:59", 0  => "9999-12-31 23:59"
  "9999-12-31T23:59", 1  => none
}

test "a time has to be real, and from 1900 on" {
  expect parse(
    each(
      "1899-12-31T23:59",
      "2027-02-29T08:00",
      "1900-02-29T08:00",
      "2027-04-31T08:00",
      "2027-13-01T08:00",
      "2027-00-01T08:00",
      "2027-06-00T08:00",
      "2027-06-01T24:00",
      "2027-06-01T08:60",
    )
  ) is none
}

test "a time has only one form" {
  expect parse(
    each(
      "",
      "2027-06-01",
      "2027-06-01 08:00",
      "2027-06-01t08:00",
      "2027-06-01T8:00",
      "2027-6-1T08:00",
      "2027-06-01T08:00:00",
      "2027-06-01T08:00Z",
      "2027-06-01T+8:00",
      "2027-06-01T08.00",
      " 2027-06-01T08:00",
      "2027-06-01T8:00 ",
      "10000-01-01T00:00",
      "+027-06-01T08:00",
    )
  ) is none
}

test "every time is read back as it's written" (moment: Time) {
  expect parse(iso_text(moment)) == moment
  expect text(moment) == iso_text(moment).replace("T", " ")
}
