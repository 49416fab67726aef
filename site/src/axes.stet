// The staircase's two axes. Positions are percentages of the drawing, from its top left corner.
import locale
import time { Date }

// The days from `first`, which take up one column.
pub data Column { key first: Date, days: Int }

// A longer run of days on which nothing happens is folded into one column. Otherwise a deposit that
// was paid months ago would squeeze the last week into a corner.
const longest_unfolded_run = 2

pub fn columns_for(busy_days: [Date]) -> List<Column> {
  var columns = List<Column>()
  for day in busy_days.sorted() {
    if columns.last()?.first is some(previous) {
      if previous == day { continue }
      columns.append(quiet_columns(previous, day))
    }

    columns.push(Column { first: day, days: 1 })
  }

  columns
}

fn quiet_columns(previous: Date, next: Date) -> List<Column> {
  days = time.days_between(previous, next) - 1
  if days > longest_unfolded_run { return [Column { first: days_after(previous, 1), days }] }
  List.filled_by(days, i => Column { first: days_after(previous, i + 1), days: 1 })
}

fn days_after(day: Date, days: Int) -> Date {
  day.plus_days(days) else panic("a fair's years end at 2099")
}

pub fn local_day(at: Moment) -> Date { locale.local_date(at) else time.date(at) }

fn midnight(day: Date) -> Moment {
  locale.moment_at(day, time.TimeOfDay.from_ms_since_midnight(0)) else day.start_of_day()
}

// `at` has to be on one of the busy days.
pub fn x(columns: [Column], at: Moment) -> F64 {
  day = local_day(at)
  index = columns.count(column => column.first < day)
  (start, end) = (midnight(day), midnight(days_after(day, 1)))
  (F64(index) + F64((at - start).ms()) / F64((end - start).ms())) * 100.0 / F64(columns.size)
}

// Round amounts in cents, from nothing to just over `highest`.
pub fn levels(highest: Int) -> List<Int> {
  var unit = 100
  while highest >= unit * 25 { unit *= 10 }
  gap = if highest < unit * 5 { unit } else if highest < unit * 10 { unit * 2 } else { unit * 5 }
  List.filled_by(highest / gap + 2, i => i * gap)
}

pub fn y(top: Int, cents: Int) -> F64 { 100.0 - F64(cents) * 100.0 / F64(top) }
