// What staff do with one box: pack it, hand it over, or cancel it.
import calls { Seen }
import time { Date }
import server/backend { Staff }
import ../share/kitchen_box { KitchenBox }
import ../share/wishes { Progress }
import ./access
import ./kitchen { box_of }
import ./state { State, canceled_ticket }

pub type Reason = Text
  where not it.is_blank() and it.char_count() <= 200, "Give a reason of up to 200 characters."

export mutation set_progress(
  staff: Staff,
  edit db: State,
  day: Date,
  seen: Seen<KitchenBox>,
  progress: Progress,
) {
  var bake = db.bake(day)
  labels = db.labels()
  current = box_of(staff, db, day, bake, seen.value.number, labels)
  Seen.of(seen.value.for_packing()).check_unchanged(current.for_packing())
  bake.set_progress(seen.value.number, progress, labels)
  db.bakes.put(day, bake)
}

export mutation cancel(
  staff: Staff,
  edit db: State,
  day: Date,
  seen: Seen<KitchenBox>,
  reason: Reason,
) {
  claim if succeeds { db.bakes.row(day)?.orders.has(seen.value.number) == false }

  number = seen.value.number
  var bake = db.bake(day)
  labels = db.labels()
  seen.check_unchanged(box_of(staff, db, day, bake, number, labels))
  bake.cancel(number, labels)
  db.bakes.put(day, bake)

  (owner, ticket) = access.any_ticket(db, staff, day, number)
  db.tickets.put((day, number), canceled_ticket(owner, ticket, reason))
}
