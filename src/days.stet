// Posting a day's counts and cutoff, and changing them.
import calls { Edit, Seen }
import time { Date }
import server/backend { Now, Staff, Tx }
import ../share/day { Batch, Count, Gone, LocalCutoff, Plan, Stage }
import ../share/opening { Opening }
import ./bake { Bake, check_is_ahead, is_lowered }
import ./kitchen { fingerprint }
import ./shop_clock
import ./state { State }

pub data NewDay { day: Date, plan: Plan }

// Stands for the work that a new plan would undo on a closed day. Packed boxes are spared, so it
// says which those are.
pub data Fill { stage: Stage, fingerprint: Text, packed: List<Int> }

const usual_cutoff = LocalCutoff {
  days_before: 1,
  time: time.TimeOfDay { hour: 18, minute: 0, second: 0, ms: 0 },
}

// Suggests the first day after today that isn't posted, with the plan that staff gave the last one
// before it.
export query suggestion(_: Staff, db: State, now: Now) -> NewDay {
  var day = next_day(shop_clock.today(db.shop, now))
  while db.bakes.has(day) { day = next_day(day) }
  previous = db.bakes.all().before(day).reversed().limit(1).keys().first()
    else return NewDay { day, plan: Plan { cutoff: usual_cutoff, batches: batches_of(db, Map()) } }
  bake = db.bake(previous)
  batches = batches_of(db, Map()).map(it => Batch { ..it, count: bake.given_count(it.flavor) })

  // In a new time zone, a closed day's cutoff may fall after that day.
  last_cutoff = shop_clock.local_cutoff(db.shop, previous, bake.cutoff)
  cutoff = if last_cutoff.days_before < 0 { usual_cutoff } else { last_cutoff }
  NewDay { day, plan: Plan { cutoff, batches } }
}

export query plan(_: Staff, db: State, day: Date) -> Plan { plan_of(db, day) }

// Gives none while the day is taking orders.
export query fill_at_stake(_: Staff, db: State, now: Now, day: Date) -> Fill? {
  at_stake(db.bake(day), now)
}

export mutation post(_: Staff, edit db: State, edit tx: Tx, new: NewDay) -> Date {
  if db.bakes.has(new.day) {
    fail calls.invalid("That day has already been posted. Open it from the Kitchen to change it.")
  }

  cutoff = shop_clock.cutoff_moment(db.shop, new.day, new.plan.cutoff)
  check_is_ahead(cutoff, tx.now)
  db.bakes.insert(new.day, Bake(cutoff, counts_of(db, new.plan.batches, Map())))
  new.day
}

// `agreed` is the fill that the caller was asked about, and has agreed to lose.
export mutation update(
  _: Staff,
  edit db: State,
  edit tx: Tx,
  day: Date,
  change: Edit<Plan>,
  agreed: Fill? = none,
) -> Plan {
  claim if succeeds and (old db).bakes.row(day) is some(before) and not before.is_open(tx.now) {
    db.bakes.row(day) == before or agreed == fill_of(before)
  }

  var bake = db.bake(day)
  was = plan_of(db, day)
  edited = change.over(was)
  counts = counts_of(db, edited.batches, bake.counts)
  if edited.cutoff == was.cutoff and counts == bake.counts { return was }
  Seen.of(agreed).check_unchanged(
    at_stake(bake, tx.now),
    message: "This day has just closed, or its fill has changed, so nothing was saved. Save again to go on.",
  )

  if edited.cutoff != was.cutoff {
    bake.set_cutoff(shop_clock.cutoff_moment(db.shop, day, edited.cutoff), tx.now)
  }

  bake.set_counts(counts, db.labels())
  db.bakes.put(day, bake)
  plan_of(db, day)
}

// This takes no `Seen`, so that if two people take some off at once, both count.
export mutation take_off(
  _: Staff,
  edit db: State,
  day: Date,
  flavor: Text,
  gone: Gone,
  _opening: Opening = "",
) {
  claim if succeeds {
    (old db).bakes.row(day) is some(was)
      and db.bakes.row(day) is some(bake)
      and is_lowered(was.counts, bake.counts, flavor, gone)
      and (bake.orders, bake.stage, bake.cutoff) == (was.orders, was.stage, was.cutoff)
      and every any_flavor: Text { bake.given_count(any_flavor) == was.given_count(any_flavor) }
  }

  claim every other: Date {
    other == day or db.bakes.row(other) == (old db).bakes.row(other)
  }

  var bake = db.bake(day)
  bake.take_off(flavor, gone)
  db.bakes.put(day, bake)
}

// For a day that was posted by mistake.
export mutation remove(_: Staff, edit db: State, day: Date, _opening: Opening = "") {
  if db.tickets.count_under(day) > 0 {
    fail calls.invalid("This day has had orders, so it can't be removed. Close it instead.")
  }

  db.bakes.remove(day)
}

fn at_stake(bake: Bake, now: Moment) -> Fill? {
  if bake.is_open(now) { none } else { fill_of(bake) }
}

fn fill_of(bake: Bake) -> Fill {
  packed = bake.orders.keys().filter(number => bake.orders[number].progress is not :waiting)
  Fill { stage: bake.stage, fingerprint: fingerprint(bake), packed: packed.sorted() }
}

fn next_day(day: Date) -> Date {
  day.plus_days(1) else panic("the calendar runs to the year 9999")
}

fn plan_of(db: State, day: Date) -> Plan {
  bake = db.bake(day)
  Plan {
    cutoff: shop_clock.local_cutoff(db.shop, day, bake.cutoff),
    batches: batches_of(db, bake.counts),
  }
}

// Gives a row for each flavor that's on the menu or could be added to it.
fn batches_of(db: State, counts: Map<Text, Count>) -> List<Batch> {
  listed = db.flavors.all().keys().filter(flavor => counts.has(flavor) or db.is_unretired(flavor))
  listed.map(flavor => Batch { flavor, count: counts.get(flavor) else 0 })
}

fn counts_of(db: State, batches: [Batch], posted: Map<Text, Count>) -> Map<Text, Count> {
  var counts = Map<Text, Count>()
  for batch in batches.filter(it => it.count > 0).sorted_by(it => it.flavor[..]) {
    if not (posted.has(batch.flavor) or db.is_unretired(batch.flavor)) {
      fail calls.invalid("The shop doesn't make {batch.flavor} now.")
    }

    counts[batch.flavor] = batch.count
  }

  if counts.is_empty() {
    fail calls.invalid("Enter how many you'll make of at least one flavor.")
  }

  counts
}
