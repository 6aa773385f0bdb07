// Converts between dates and day numbers by tables, and gives the same answers as std. Its
// arithmetic would take longer than the rest of building a route or of searching one.

import time { Date, DayNumber }

// Counting from March puts each leap day last, so that months start at the same offsets in all
// years. Item 0 is for the March before year 0.
type MarchFirsts = List<i32>
  where it.size == 10_001 and every at in 0..it.size { it[at] == march_first_of(at - 1) }

const march_firsts: MarchFirsts = List.filled_by(10_001, at => i32(march_first_of(at - 1)))

fn march_first_of(year: Int) -> Int {
  require -1 <= year <= 9999

  year * 365 + year.floor_div(4) - year.floor_div(100) + year.floor_div(400) - 719_468
}

const days_since_march: [u16; 12] = [306, 337, 0, 31, 61, 92, 122, 153, 184, 214, 245, 275]

pub inline fn number_of(date: Date) -> DayNumber {
  claim result == date.day_number()

  march_first = march_firsts[date.year + Int(date.month >= 3)]
  Int(march_first) + Int(days_since_march[date.month - 1]) + date.day - 1
}

// From this year until 2100 every fourth is a leap year. A stretch starts in one of those cycles,
// and may end in the next.
const first_year = 1904
const first_day = Date { year: first_year, month: 1, day: 1 }.day_number()
const cycle_days = 4 * 365 + 1
const cycle_count = 48

pub const stretch_days = 640

// A date by the years since a leap year.
data CycleDate { year: u8, month: u8, day: u8 }
  where year < 8 and 1 <= month <= 12 and 1 <= day <= 31,
    if month == 2 {
      day <= if year % 4 == 0 { 29 } else { 28 }
    },
    if month is 4 | 6 | 9 | 11 { day <= 30 }

inline fn CycleDate.in_cycle(self, cycles: Cycles) -> Date {
  Date { year: first_year + 4 * cycles + Int(@year), month: @month, day: @day }
}

type Cycles = Int where 0 <= it < cycle_count

type Cycle = List<CycleDate>
  where it.size == cycle_days + stretch_days
    and every at in 0..it.size { it[at].in_cycle(0).day_number() == first_day + at }

const cycle: Cycle = List.filled_by(cycle_days + stretch_days, at => {
  date = Date.from_day_number(first_day + at)
  CycleDate { year: u8(date.year - first_year), month: u8(date.month), day: u8(date.day) }
})

// A stretch of consecutive days, whose dates can be looked up.
pub type Stretch { cycles: Cycles, start: Int } where 0 <= start < cycle_days

pub spec fn Stretch.first_number(self) -> Int { first_day + @cycles * cycle_days + @start }

// Returns none if the day is outside the table's years.
pub inline fn Stretch.from(day: Int) -> Stretch? {
  claim if result is some(stretch) { stretch.first_number() == day }

  if not (first_day <= day < first_day + cycle_count * cycle_days) { return none }
  days = u32(day - first_day)
  Stretch { cycles: days / cycle_days, start: days % cycle_days }
}

pub inline fn Stretch.date(self, days_later: Int) -> Date {
  require 0 <= days_later < stretch_days
  claim result.day_number() == @first_number() + days_later

  proof cycles_repeat(cycle[@start + days_later], @cycles)
  cycle[@start + days_later].in_cycle(@cycles)
}

proof fn cycles_repeat(date: CycleDate, cycles: Cycles) {
  claim date.in_cycle(cycles).day_number() == date.in_cycle(0).day_number() + cycles * cycle_days
}

pub inline fn date_of(number: DayNumber) -> Date {
  claim result == Date.from_day_number(number) and result.day_number() == number

  stretch = Stretch.from(number) else return Date.from_day_number(number)
  stretch.date(0)
}
