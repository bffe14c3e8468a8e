// Cuts a holding's history into stretches of time, for the chart to draw.
import time
import ./dates { Day }
import ./history { Event, tally_on }

// `until` is the day after a stretch's last, and the `aged` shares have been held long enough.
pub data Stretch { key from: time.Date, until: time.Date, held: Int, aged: Int }

// The counts only change when an event settles, or a purchase completes its holding period.
pub fn stretches_of(history: [Event], holding_days: Int, end: time.Date) -> List<Stretch> {
  var turning_days = Set<Day>()
  for event in history {
    turning_days.add(event.settles_on())
    if event.change is not :purchase(_) { continue }
    if event.settles_on().plus_days(holding_days) is some(date) and Day.of(date) is some(day) {
      turning_days.add(day)
    }
  }

  days = turning_days.keys().filter(day => day < end).sorted()
  var stretches = List<Stretch>()
  for at, from in days {
    :counted(held, aged) = tally_on(history, from, from.day_number() - holding_days) else continue
    stretches.push(Stretch { from, until: days.get(at + 1) else end, held, aged })
  }

  stretches.filter(stretch => stretch.held > 0)
}

pub data Span { start: time.Date, end: time.Date }

// Covers all the days, with a margin at each end.
pub fn Span.around(days: [time.Date]) -> Span {
  (some(first), some(last)) = (days.min(), days.max()) else panic("there's at least one day")
  margin = 7 + time.days_between(first, last) / 40
  Span { start: first.plus_days(-margin) else first, end: last.plus_days(margin) else last }
}

pub fn Span.percent_at(self, day: time.Date) -> F64 {
  100.0 * F64(time.days_between(@start, day)) / F64(time.days_between(@start, @end))
}

// The first days of at most six months or years, evenly spaced.
pub fn Span.ticks(self) -> List<time.Date> {
  months = @start.year_month().through(@end.year_month())[1..]
  gap = [1, 3, 6].first_where(gap => months.size <= gap * 4) else (12 * months.size.ceil_div(72))
  months
    .filter(month => (month.year * 12 + month.month - 1) % gap == 0)
    .map(month => month.first_day())
}

// Round share counts from 0 to at least `most`, in at most four steps.
pub fn levels_up_to(most: Int) -> List<Int> {
  var power = 1
  while power * 20 < most { power *= 10 }
  gap = power * ([1, 2].first_where(factor => factor * power * 4 >= most) else 5)
  List.filled_by(max(most, 1).ceil_div(gap) + 1, at => at * gap)
}
