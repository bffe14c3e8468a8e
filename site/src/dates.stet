import time

// The bounds catch a mistyped year, which could make any share look old enough.
pub type Day = time.Date where 1900 <= it.year <= 2199, "Enter a year from 1900 to 2199."

// The invented markets close at weekends, and have no holidays.
pub fn business_days_after(day: Day, count: u8) -> time.Date {
  var date: time.Date = day, left = count
  while left > 0 {
    date = date.plus_days(1) else panic("a Day is far from the calendar's end")
    if date.weekday() <= 5 { left -= 1 }
  }

  date
}
