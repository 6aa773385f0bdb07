test "every day of the table's years, and of a few on each side, converts as in std" {
  for number in first_day - 2000..first_day + cycle_count * cycle_days + 2000 {
    date = Date.from_day_number(number)
    expect number_of(date) == number and date_of(number) == date
  }
}

test "the start of every year and the end of its February have std's numbers" {
  for year in 0..=9999 {
    for (month, day) in [(1, 1), (2, 28), (3, 1)] {
      date = Date { year, month, day }
      expect number_of(date) == date.day_number()
    }
  }
}

test "every day of the first and the last stretch has std's date" {
  start = each(first_day, first_day + cycle_count * cycle_days - 1)
  stretch = try Stretch.from(start)
  for days in 0..stretch_days {
    expect stretch.date(days) == Date.from_day_number(start + days)
  }
}
