// What staff do to a day: change what was posted, confirm the fill, pack, and cancel.
part of bake

// During the review, this fills the boxes again from the new counts.
pub fn Bake.set_counts(edit self, counts: Map<Text, Count>, labels: Labels) {
  claim succeeds
    == (counts == old @counts
      or (old @stage is not :confirmed
        and every flavor: Text { owed_in(old @orders, flavor) <= (counts.get(flavor) else 0) }))
  claim if succeeds { @counts == counts and @stage == old @stage }
  claim if succeeds and counts != old @counts and @stage is :reviewing { @is_well_filled(labels) }
  claim changed_boxes_are_safe(old self, self, labels)
  claim if succeeds {
    every flavor: Text {
      @given_count(flavor)
        == if counts.get(flavor) == (old @counts).get(flavor) {
          (old self).given_count(flavor)
        } else {
          counts.get(flavor) else 0
        }
    }
  }

  if counts == @counts { return }
  if @stage is :confirmed {
    fail calls.invalid("This day's fill has been confirmed. Reopen it to change the counts.")
  }

  var cleared = copy self
  cleared.clear_surprises()
  prove every flavor: Text {
    @counts.has(flavor) or promised_in(cleared.orders, flavor) == 0
  } by {
    none_off_the_menu(cleared, flavor)
  }

  for flavor in @counts.keys() + counts.keys() {
    promised = promised_in(cleared.orders, flavor)
    if (counts.get(flavor) else 0) < promised {
      fail calls.invalid("Customers have been promised {promised} {flavor}, so make at least that.")
    }
  }

  cleared.taken_from.retain((flavor, _) => counts.get(flavor) == @counts.get(flavor))
  self = Bake { ..cleared, counts }
  if @stage is :reviewing { @fill(labels) }
}

// For doughnuts that were dropped, or sold at the counter. No box changes, so only spares can go.
pub fn Bake.take_off(edit self, flavor: Str, gone: Gone) {
  claim succeeds == (gone <= (old self).spare(flavor) and gone < old @total_doughnuts())
  claim identical(self, Bake { ..old self, counts: @counts, taken_from: @taken_from })
  claim every other: Text { @given_count(other) == (old self).given_count(other) }
  claim if succeeds { is_lowered(old @counts, @counts, flavor, gone) }
  claim if succeeds { @total_doughnuts() >= 1 }

  count = @counts.get(flavor) else fail calls.invalid("{flavor} isn't on this day's menu.")
  if gone > count { fail calls.invalid("This day only has {count} {flavor}.") }
  spare = @spare(flavor)
  if gone > spare {
    fail calls.invalid(
      "Customers have been promised {count - spare} {flavor}, which leaves {spare} to take off."
    )
  }

  if gone == @total_doughnuts() {
    fail calls.invalid("A day has to keep at least one doughnut.")
  }

  if not @taken_from.has(flavor) { @taken_from[flavor] = count }
  if gone < count {
    @counts[flavor] = count - gone
  } else {
    @counts.retain((other, _) => other != flavor)  // Unlike swap_remove, this keeps their order.
  }
}

// Just this flavor's count is down, by just this many, and it's off the menu if that leaves none.
pub spec fn is_lowered(
  was: Map<Text, Count>,
  counts: Map<Text, Count>,
  flavor: Str,
  gone: Int,
) -> Bool {
  was.get(flavor) is some(count)
    and (counts.get(flavor) else 0) == count - gone
    and counts.has(flavor) == (gone < count)
    and every other: Text { other == flavor or counts.get(other) == was.get(other) }
}

// If orders have closed, this opens them again, and throws the fill away.
pub fn Bake.set_cutoff(edit self, cutoff: Moment, now: Moment) {
  claim succeeds
    == (now < cutoff
      and old @stage is not :confirmed
      and every _, order in old @orders { order.progress is :waiting })
  claim if succeeds {
    @cutoff == cutoff
      and @stage is :ordering
      and every _, order in @orders { order.surprises.is_empty() }
  }

  check_is_ahead(cutoff, now)
  if @stage is :confirmed or @orders.any((_, order) => order.progress is not :waiting) {
    fail calls.invalid("Packing has begun for this day, so it can't take orders again.")
  }

  @clear_surprises()
  @cutoff = cutoff
  @stage = :ordering
}

pub fn check_is_ahead(cutoff: Moment, now: Moment) {
  if cutoff <= now {
    fail calls.invalid("That cutoff has already passed. Choose a later one.")
  }
}

// A clashing must-have doesn't stop this, since no fill could take it out.
pub fn Bake.confirm(edit self, labels: Labels) {
  claim succeeds
    == (old @stage is :reviewing and every _, order in old @orders {
      order.progress is not :waiting
        or every flavor in order.surprises { not order.wishes.clashes(flavor, labels) }
    })

  claim if succeeds { @stage is :confirmed and identical(@orders, old @orders) }

  @check_reviewing()
  if @has_clash_to_clear(labels) {
    fail calls.invalid(
      "A box has a surprise that clashes with it. Swap that or fill again, and then confirm."
    )
  }

  @stage = :confirmed
}

pub fn Bake.has_clash_to_clear(self, labels: Labels) -> Bool {
  @orders.any((_, order) => order.progress is :waiting and order.has_clashing_surprise(labels))
}

// For when something goes wrong after the fill was confirmed, such as a dropped tray.
pub fn Bake.reopen(edit self) {
  claim succeeds == (old @stage is :confirmed)
  claim if succeeds { @stage is :reviewing and identical(@orders, old @orders) }

  if @stage is not :confirmed { fail calls.invalid("This day's fill isn't confirmed.") }
  @stage = :reviewing
}

pub fn Bake.set_progress(edit self, number: Int, progress: Progress, labels: Labels) {
  claim succeeds
    == ((old @orders).get(number) is some(was)
      and (old @stage is :confirmed or (was.progress is not :waiting and progress is not :waiting))
      and (progress is :waiting
        or was.progress is :collected
        or every flavor in was.wishes.must_haves + was.surprises {
          not was.wishes.clashes(flavor, labels)
        }))

  claim if succeeds { @orders.get(number)?.progress == progress }
  claim differs_only_at(old self, self, number)

  order = copy @order(number)

  // A box that's already packed can still be handed over while the fill is reopened.
  if @stage is not :confirmed and (order.progress is :waiting or progress is :waiting) {
    fail calls.invalid("Confirm the fill before you pack or unpack a box.")
  }

  // A box that was handed over isn't on hold, so its pickup can still be undone.
  if progress is not :waiting and order.is_held(labels) {
    fail calls.invalid(
      "This box is on hold, since something in it clashes. It can't be packed or handed over."
    )
  }

  @put_order(number, Order { ..order, progress })
}

pub fn Bake.cancel(edit self, number: Int, labels: Labels) {
  claim succeeds == ((old @orders).get(number)?.progress is some(:waiting | :packed))
  claim if succeeds { not @orders.has(number) and @stage == old @stage }
  claim changed_boxes_are_safe(old self, self, labels)
  claim every other: Int {
    other == number
      or (@orders.get(other)?.wishes == (old @orders).get(other)?.wishes
        and @orders.get(other)?.offer == (old @orders).get(other)?.offer)
  }

  if @order(number).progress is :collected {
    fail calls.invalid("That box has already been picked up.")
  }

  _ = @orders.swap_remove(number)
  if @stage is :reviewing { @refill_if_fuller(labels) }
}

// A canceled box's doughnuts may fill a flagged space, which matters more than keeping any swaps.
fn Bake.refill_if_fuller(edit self, labels: Labels) {
  if @empty_spaces() == 0 { return }
  var refilled = copy self
  refilled.fill(labels)
  if refilled.empty_spaces() < @empty_spaces() { self = refilled }
}
