// Packing the boxes and handing them over.
import calls { Seen }
import time { Date }
import server/backend { Staff }
import ../share/wishes { Progress }
import ./kitchen { KitchenBox, box_of }
import ./state { State }

export mutation set_progress(
  staff: Staff,
  edit db: State,
  day: Date,
  seen: Seen<KitchenBox>,
  progress: Progress,
) {
  var bake = db.bake(day)
  seen.check_unchanged(box_of(staff, db, day, bake, seen.value.number))
  bake.set_progress(seen.value.number, progress)
  db.bakes.put(day, bake)
}
