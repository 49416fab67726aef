// How the page writes times and money.
import locale
import ../../share/amounts
import ../../share/values { Currency }
import ../../share/years
import ../../src/fairs { Details }

// As in "Sat, Mar 6".
pub fn day(at: Moment) -> Text {
  "{locale.moment_date(at, :short_weekday)}, {locale.moment_date(at, :month_and_day)}"
}

// As in "Saturday, March 6, 2027 at 10:00 AM".
pub fn full_time(at: Moment) -> Text {
  "{locale.moment_date(at, :full)} at {locale.moment_time(at)}"
}

// When something was done, as in "Sat, Mar 6, 10:00 AM". Don't use it for a last free time.
pub fn time(at: Moment) -> Text { "{day(at)}, {locale.moment_time(at)}" }

// Like `time`, or as in "Sun, Mar 5, 2028, 12:00 PM" if it's far from the fair.
pub fn last_free_time(at: Moment, fair: Details) -> Text {
  if not years.needs_year(at, fair.opens) { return time(at) }
  "{locale.moment_date(at, :short_weekday)}, {locale.moment_date(at)}, {locale.moment_time(at)}"
}

// Times are typed and shown in the device's zone, which may not be the fair's.
pub fn zone_hint() -> Text {
  zone = locale.zone_name() else return "In your own time zone."
  city = zone.cut_last('/').1 else zone
  "In {city.replace("_", " ")} time."
}

// As in "$1,200" or "$40.50".
pub fn money(cents: Int, currency: Currency) -> Text { amounts.written(cents, currency) }

// As in "1 day and 8 hours".
pub fn span(length: Duration) -> Text {
  minutes = length.ms() / 60_000
  if minutes < 1 { return "under a minute" }
  units: List<(Int, Text)> = if minutes >= 24 * 60 {
    [(minutes / (24 * 60), "day"), (minutes / 60 % 24, "hour")]
  } else {
    [(minutes / 60, "hour"), (minutes % 60, "minute")]
  }

  used = units.filter(((count, _)) => count > 0)
  used.map(((count, unit)) => count.with_noun(unit, "{unit}s")).join(" and ")
}

expect span(59s) == "under a minute" and span(61m) == "1 hour and 1 minute"
expect span(48h + 59m) == "2 days"
