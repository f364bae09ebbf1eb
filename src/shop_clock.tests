const chicago = Shop { time_zone: "America/Chicago" }

fn cutoff_text(day: Str, days_before: Int, clock: Str) -> Text {
  cutoff = LocalCutoff { days_before, time: time.TimeOfDay.parse(clock) else never }
  time.format(cutoff_moment(chicago, Date.parse(day) else never, cutoff))
}

test "a cutoff is by the shop's clock, even when that changes" {
  expect cutoff_text("2027-03-02", 1, "18:00").starts_with("2027-03-02T00:00")
  expect cutoff_text("2027-03-14", 0, "02:30").starts_with("2027-03-14T08:30")
  expect cutoff_text("2027-11-07", 0, "01:30").starts_with("2027-11-07T07:30")
}

test "a cutoff can't be after pickup, or off the calendar" {
  expect cutoff_text("2027-03-02", each(-1, Int.max_value()), "18:00") fails _
  expect cutoff_text("9999-12-31", 0, "23:00") fails _
}

test "today is the shop's, and not UTC's" {
  expect "{today(chicago, time.parse("2027-03-02T03:00:00Z") else never)}" == "2027-03-01"
}

test "a change of the clocks near midnight doesn't push a cutoff past its pickup day" {
  set_time_limit(2m)
  shop = Shop { time_zone: each("America/Nuuk", "America/Santiago", "Africa/Cairo") }
  late = LocalCutoff { days_before: 0, time: time.TimeOfDay.parse("23:30") else never }
  for offset in 0..365 {
    day = Date { year: 2027, month: 1, day: 1 }.plus_days(offset) else never
    cutoff = cutoff_moment(shop, day, late) catch _ {
      expect (shop.time_zone, "{day}") == ("America/Nuuk", "2027-03-27")  // It has no 23:30.
      continue
    }

    expect today(shop, cutoff) == day
  }
}
