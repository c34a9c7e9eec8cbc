// Dates and times to the minute, in the Gregorian calendar and with no daylight saving.
import time { Date, TimeOfDay }

pub const minutes_in_day = 24 * 60

// The minutes since 1970 began, in any year from 1900 to 9999.
pub type Time = Int where -25_567 * minutes_in_day <= it <= latest

pub const latest = 2_932_897 * minutes_in_day - 1

// Reads exactly the form 2027-06-01T08:00.
pub fn parse(text: Str) -> Time? {
  (day, some(clock)) = text.cut('T') else return none
  if clock.size != "08:00".size { return none }
  date = try Date.parse(day)
  time_of_day = try TimeOfDay.parse(clock)
  Time.of(date.day_number() * minutes_in_day + time_of_day.hour * 60 + time_of_day.minute)
}

pub data DateTime { year: Int, month: Int, day: Int, hour: Int, minute: Int }

pub fn DateTime.of(moment: Time) -> DateTime {
  Date { year, month, day } = Date.from_day_number(moment.floor_div(minutes_in_day))
  minutes = moment.floor_mod(minutes_in_day)
  DateTime { year, month, day, hour: minutes / 60, minute: minutes % 60 }
}

// As in 2027-06-01.
pub fn DateTime.date_text(self) -> Text { "{@year}-{@month.zero_pad(2)}-{@day.zero_pad(2)}" }

// As in 08:00.
pub fn DateTime.clock_text(self) -> Text { "{@hour.zero_pad(2)}:{@minute.zero_pad(2)}" }

// As in 2027-06-01 08:00.
pub fn text(moment: Time) -> Text {
  parts = DateTime.of(moment)
  "{parts.date_text()} {parts.clock_text()}"
}

// As in 2027-06-01T08:00, which is the form that `parse` reads.
pub fn iso_text(moment: Time) -> Text {
  parts = DateTime.of(moment)
  "{parts.date_text()}T{parts.clock_text()}"
}
