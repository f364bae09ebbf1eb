// Converts between instants and what the shop's calendar and clock show.
import calls
import time { Date }
import tzdata
import zone { LocalTime, Zone }
import ../share/day { LocalCutoff }
import ./state { Shop }

fn zone_of(shop: Shop) -> Zone {
  tzdata.load(shop.time_zone) else panic("only a known time zone is saved")
}

pub fn today(shop: Shop, now: Moment) -> Date { zone_of(shop).to_local(now).date }

const too_late = "The cutoff can't be after the pickup day. Choose an earlier one."

// A cutoff is saved as an instant, so a new time zone can change this.
pub fn closes_in_time(shop: Shop, day: Date, cutoff: Moment) -> Bool { today(shop, cutoff) <= day }

pub fn check_closes_in_time(shop: Shop, day: Date, cutoff: Moment) {
  if not closes_in_time(shop, day, cutoff) { fail calls.invalid(too_late) }
}

// If a change of the clocks repeats or skips the time, this takes the later instant, so that orders
// never close sooner than someone expects.
pub fn cutoff_moment(shop: Shop, day: Date, cutoff: LocalCutoff) -> Moment {
  if cutoff.days_before < 0 { fail calls.invalid(too_late) }
  date = day.plus_days(-cutoff.days_before) else fail calls.invalid("That cutoff is too early.")
  moment = match zone_of(shop).to_moment(LocalTime { date, time: cutoff.time }) {
    :unique(at) | :ambiguous(_, at) | :skipped(_, at) => at
  }

  if moment.ms() >= time.max_millis { fail calls.invalid("That day is too far off.") }
  check_closes_in_time(shop, day, moment)
  moment
}

pub fn local_cutoff(shop: Shop, day: Date, cutoff: Moment) -> LocalCutoff {
  local = zone_of(shop).to_local(cutoff)
  LocalCutoff {
    days_before: time.days_between(local.date, day),
    time: time.TimeOfDay { ..local.time, second: 0, ms: 0 },
  }
}
