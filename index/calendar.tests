test "every day of the tables' years, and of a year on each side, converts as in std" {
  for number in first_day - 366..=last_day + 366 {
    date = Date.from_day_number(number)
    expect number_of(date) == number and date_of(number) == date
  }
}
