// How the page writes times and money.
import locale

// As in "Sat, Mar 6".
pub fn day(at: Moment) -> Text {
  "{locale.moment_date(at, :short_weekday)}, {locale.moment_date(at, :month_and_day)}"
}

// As in "Saturday, March 6, 2027 at 10:00 AM".
pub fn full_time(at: Moment) -> Text {
  "{locale.moment_date(at, :full)} at {locale.moment_time(at)}"
}
