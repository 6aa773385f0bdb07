// Converts between dates and day numbers, as std does. Building a route is mostly that, so the
// years in which flights are sold go by tables, and the others are left to std.

import time { Date, DayNumber }

// In these years every fourth is a leap year, starting with the first.
const first_year = 2000
const last_year = 2099
const first_day = Date { year: first_year, month: 1, day: 1 }.day_number()
const last_day = Date { year: last_year, month: 12, day: 31 }.day_number()
const cycle_days = 4 * 365 + 1

// The day before each month, as a count from `first_day - 1`.
const month_starts: List<u16> = List.filled_by(12 * (last_year - first_year + 1), at => {
  u16(Date { year: first_year + at / 12, month: at % 12 + 1, day: 1 }.day_number() - first_day)
})

// A date in a cycle of four years.
data CycleDate { year: u8, month: u8, day: u8 }
  where year < 4 and 1 <= month <= 12 and 1 <= day <= 31,
    if month == 2 {
      day <= if year == 0 { 29 } else { 28 }
    },
    if month is 4 | 6 | 9 | 11 { day <= 30 }

const cycle: List<CycleDate> = List.filled_by(cycle_days, at => {
  date = Date.from_day_number(first_day + at)
  CycleDate { year: u8(date.year - first_year), month: u8(date.month), day: u8(date.day) }
})

pub inline fn number_of(date: Date) -> DayNumber {
  tested claim result == date.day_number()

  if not (first_year <= date.year <= last_year) { return date.day_number() }
  first_day - 1 + Int(month_starts[12 * (date.year - first_year) + date.month - 1]) + date.day
}

pub inline fn date_of(number: DayNumber) -> Date {
  tested claim result == Date.from_day_number(number)

  if not (first_day <= number <= last_day) { return Date.from_day_number(number) }
  days = number - first_day
  date = cycle[days % cycle_days]
  Date {
    year: first_year + days / cycle_days * 4 + Int(date.year),
    month: date.month,
    day: date.day,
  }
}
