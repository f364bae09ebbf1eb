// From the cutoff to a confirmed fill.
import calls { Seen }
import time { Date }
import server/backend { Staff, Tx }
import server/jobs
import ../share/opening { Opening }
import ./bake { Bake }
import ./kitchen { fingerprint }
import ./shop_clock
import ./state { State, database }

// Runs until the server stops. A cutoff that passed while it was down is acted on at the start.
pub fn fill_at_cutoffs() {
  jobs.when_due(database, db => db.bakes.times(it => it.cutoff), close)
}

fn close(edit db: State, edit _tx: Tx, day: Date) {
  labels = db.labels()
  _ = db.bakes.update(day, bake => bake.close(labels))
}

export mutation close_early(
  _: Staff,
  edit db: State,
  edit tx: Tx,
  day: Date,
  cutoff: Seen<Moment>,
  _opening: Opening = "",
) {
  cutoff.check_unchanged(
    db.bake(day).cutoff,
    message: "Someone has just changed this day's cutoff.",
  )
  close(edit db, edit tx, day)
}

// Takes back an early close.
export mutation resume_orders(
  _: Staff,
  edit db: State,
  edit tx: Tx,
  day: Date,
  seen: Seen<Text>,
  _opening: Opening = "",
) {
  var bake = as_seen(db, day, seen)
  shop_clock.check_closes_in_time(db.shop, day, bake.cutoff)
  bake.set_cutoff(bake.cutoff, tx.now)
  db.bakes.put(day, bake)
}

export mutation swap(
  _: Staff,
  edit db: State,
  day: Date,
  number: Int,
  surprises: Seen<List<Text>>,
  given: Text,
  taken: Text,
  _opening: Opening = "",
) {
  var bake = db.bake(day)
  surprises.check_unchanged(bake.order(number).surprises)
  bake.swap(number, given, taken, db.labels())
  db.bakes.put(day, bake)
}

export mutation refill(
  _: Staff,
  edit db: State,
  day: Date,
  seen: Seen<Text>,
  _opening: Opening = "",
) {
  var bake = as_seen(db, day, seen)
  bake.refill(db.labels())
  db.bakes.put(day, bake)
}

export mutation confirm(
  _: Staff,
  edit db: State,
  day: Date,
  seen: Seen<Text>,
  _opening: Opening = "",
) {
  var bake = as_seen(db, day, seen)
  bake.confirm(db.labels())
  db.bakes.put(day, bake)
}

export mutation reopen(
  _: Staff,
  edit db: State,
  day: Date,
  seen: Seen<Text>,
  _opening: Opening = "",
) {
  var bake = as_seen(db, day, seen)
  bake.reopen()
  db.bakes.put(day, bake)
}

// Nobody confirms or throws away a fill that they haven't seen.
fn as_seen(db: State, day: Date, seen: Seen<Text>) -> Bake {
  bake = db.bake(day)
  seen.check_unchanged(fingerprint(bake), message: "The fill has changed. Look it over again.")
  bake
}
