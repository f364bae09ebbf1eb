// Who may change what in a day. `State.rules` asks these about every change. What a day has to be
// like, whoever changes it, is claimed in bake.stet.
import ./bake { Bake }

// Returns the numbers of the boxes that were added, changed or removed.
pub fn changed_boxes(was: Bake, bake: Bake) -> List<Int> {
  (was.orders.keys() + bake.orders.keys()).filter(it => was.orders.get(it) != bake.orders.get(it))
}

// Returns the numbers of the boxes that ask for something new.
pub fn new_wishes(was: Bake?, bake: Bake) -> List<Int> {
  bake.orders.keys().filter(it => was?.orders.get(it)?.wishes != bake.orders.get(it)?.wishes)
}

// Whether a change can be made without being staff. That's a customer's change to their own boxes
// while orders are open.
pub fn needs_no_staff(was: Bake, bake: Bake, now: Moment, is_own: fn(Int) -> Bool) -> Bool {
  if bake.counts != was.counts or bake.cutoff != was.cutoff { return false }
  was.is_open(now) and bake.stage is :ordering and changed_boxes(was, bake).all(it => is_own(it))
}
