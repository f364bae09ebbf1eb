// How days and cutoffs are written.
import locale
import time { Date }

pub fn day_name(day: Date) -> Text {
  "{locale.date(day, :weekday)}, {locale.date(day, :month_and_day)}"
}

// This is by the reader's own clock, which is what matters for a deadline.
pub fn deadline(at: Moment) -> Text {
  weekday = locale.moment_date(at, :short_weekday)
  "{weekday}, {locale.moment_date(at, :month_and_day)} at {locale.moment_time(at)}"
}

pub fn days_before(count: Int) -> Text {
  match count {
    0 => "On the day"
    1 => "The day before"
    else => "{count} days before"
  }
}
