// Who may change what in a day. `State.rules` asks these about every change. What a day has to be
// like, whoever changes it, is claimed in bake.stet.
import ../share/allergens { Labels }
import ../share/wishes { count_of }
import ./bake { Bake }

// Returns the numbers of the boxes that were added, changed or removed.
fn changed_boxes(was: Bake, bake: Bake) -> List<Int> {
  (was.orders.keys() + bake.orders.keys()).filter(it => was.orders.get(it) != bake.orders.get(it))
}

// Returns the numbers of the boxes that ask for something new, or were offered something new.
pub fn new_wishes(was: Bake?, bake: Bake) -> List<Int> {
  bake.orders.keys().filter(it => {
    was?.orders.get(it)?.wishes != bake.orders.get(it)?.wishes
      or was?.orders.get(it)?.offer != bake.orders.get(it)?.offer
  })
}

// Returns the numbers of the boxes that are in `first`, and not in `second`.
pub fn only_in(first: Bake?, second: Bake?) -> List<Int> {
  claim every number: Int {
    result.has(number) == (first?.orders.has(number) == true and second?.orders.has(number) != true)
  }

  bake = first else return []
  bake.orders.keys().filter(number => second?.orders.has(number) != true)
}

// Whether this only changes the customer's own boxes, while orders are open.
pub fn is_own_change(was: Bake, bake: Bake, now: Moment, is_own: fn(Int) -> Bool) -> Bool {
  if bake.counts != was.counts or bake.cutoff != was.cutoff { return false }
  if bake.taken_from != was.taken_from { return false }
  was.is_open(now) and bake.stage is :ordering and changed_boxes(was, bake).all(it => is_own(it))
}

// Bake's own claims say this of each operation. This also covers a change that replaces the day, or
// that takes several steps, such as reopening a fill, swapping and confirming it again.
pub fn respects_confirmation(was: Bake, bake: Bake) -> Bool {
  bake.orders.all((number, order) => {
    earlier = was.orders.get(number) else return order.progress is :waiting
    if was.stage is :confirmed or earlier.progress is not :waiting {
      order.surprises == earlier.surprises
    } else {
      order.progress is :waiting
    }
  })
}

// Whether each doughnut that clashes was in its box already, and that box asks for what it did.
pub fn adds_no_clash(was: Bake?, bake: Bake, labels: Labels) -> Bool {
  bake.orders.all((number, order) => {
    if order.wishes.avoids.is_empty() { return true }
    earlier = was?.orders.get(number)
    is_same_order = earlier?.wishes == order.wishes
    order.wishes.must_haves.all(flavor => is_same_order or not order.wishes.clashes(flavor, labels))
      and order.surprises.all(flavor => {
        not order.wishes.clashes(flavor, labels)
          or (is_same_order
            and count_of(order.surprises, flavor) <= count_of(earlier?.surprises else [], flavor))
      })
  })
}

// Whether nothing clashes in any box that this packs or hands over.
pub fn packs_no_clash(was: Bake?, bake: Bake, labels: Labels) -> Bool {
  bake.orders.all((number, order) => {
    if order.wishes.avoids.is_empty() { return true }
    match (was?.orders.get(number)?.progress else :waiting, order.progress) {
      (:waiting, :packed | :collected) | (:packed, :collected) =>
        (order.wishes.must_haves + order.surprises).all(it => not order.wishes.clashes(it, labels))
      else => true
    }
  })
}

// This is the one change that's made with nobody signed in.
pub fn is_fill_at_cutoff(was: Bake, bake: Bake, now: Moment) -> Bool {
  was.stage is :ordering
    and was.cutoff <= now
    and bake.stage is :reviewing
    and bake.counts == was.counts
    and bake.taken_from == was.taken_from
    and bake.cutoff == was.cutoff
    and only_in(was, bake).is_empty()
    and only_in(bake, was).is_empty()
}
