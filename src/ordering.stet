// What customers do to a day before its cutoff.
part of bake

// A day is saved as one row and filled in one go, so this keeps both quick.
pub const max_boxes = 500

// Accepts an order, which reserves its must-haves, and returns the box's number. Its customer was
// offered the day's menu, and the shop's `unretired` flavors.
pub fn Bake.place(
  edit self,
  wishes: Wishes,
  now: Moment,
  unretired: [Text],
  labels: Labels,
) -> Int {
  claim succeeds
    == (old @stage is :ordering
      and now < old @cutoff
      and (old @orders).size < max_boxes
      and makes_sense(wishes, labels)
      and wishes.size.spaces <= old @room()
      and every flavor in wishes.must_haves {
        count_of(wishes.must_haves, flavor) <= (old self).spare(flavor)
      })

  claim if succeeds {
    @orders.get(result)?.wishes == wishes and result == old @last_number + 1 == @last_number
  }

  claim if succeeds { was_offered_just(self, result, unretired) }
  claim if succeeds { differs_only_at(old self, self, result) }
  claim changed_boxes_are_safe(old self, self, labels)
  claim every number, order in old @orders { @orders.get(number) == order }

  @check_open(now)
  if @orders.size >= max_boxes {
    fail calls.invalid("We can't take any more boxes for this day.")
  }

  check_makes_sense(wishes, labels)
  check_room(wishes, @room())
  for flavor in wishes.must_haves { check_left(wishes, flavor, @spare(flavor)) }

  offer = @record_offer(unretired)
  @last_number += 1
  @put_order(@last_number, Order(wishes, offer))
  @last_number
}

// What the box has already reserved is still its own to keep.
pub fn Bake.change(
  edit self,
  number: Int,
  wishes: Wishes,
  now: Moment,
  unretired: [Text],
  labels: Labels,
) {
  claim succeeds
    == (old @stage is :ordering
      and now < old @cutoff
      and (old @orders).get(number) is some(was)
      and makes_sense(wishes, labels)
      and wishes.size.spaces - was.wishes.size.spaces <= max(0, old @room())
      and every flavor in wishes.must_haves {
        count_of(wishes.must_haves, flavor) - was.holds(flavor) <= (old self).spare(flavor)
      })

  claim if succeeds {
    (old @orders).has(number) and @orders.get(number)?.wishes == wishes
  }

  claim if succeeds { was_offered_just(self, number, unretired) }
  claim differs_only_at(old self, self, number)
  claim changed_boxes_are_safe(old self, self, labels)

  @check_open(now)
  current = @order(number)
  check_makes_sense(wishes, labels)
  check_room(wishes, current.wishes.size.spaces + max(0, @room()))
  for flavor in wishes.must_haves {
    check_left(wishes, flavor, @spare(flavor) + current.holds(flavor))
  }

  offer = @record_offer(unretired)
  @put_order(number, Order(wishes, offer))
  prove @orders.get(number) == Order(wishes, offer)
}

pub fn Bake.withdraw(edit self, number: Int, now: Moment) {
  claim succeeds == (old @stage is :ordering and now < old @cutoff and (old @orders).has(number))
  claim differs_only_at(old self, self, number)

  // The box is gone, and what it had reserved is free for others.
  claim if succeeds and (old @orders).get(number) is some(was) {
    not @orders.has(number) and every flavor: Text {
      @spare(flavor) == (old self).spare(flavor) + was.holds(flavor)
    }
  }

  @check_open(now)
  _ = @order(number)
  _ = @orders.swap_remove(number)
}

spec fn differs_only_at(was: Bake, bake: Bake, number: Int) -> Bool {
  bake.stage == was.stage and every other: Int {
    other == number or bake.orders.get(other) == was.orders.get(other)
  }
}

fn Bake.check_open(self, now: Moment) {
  if not @is_open(now) {
    fail calls.invalid("Orders for this day have closed. Ask at the shop if you need anything.")
  }
}

spec fn makes_sense(wishes: Wishes, labels: Labels) -> Bool {
  wishes.must_haves.size <= wishes.size.spaces
    and every flavor in wishes.must_haves { not wishes.nevers.has(flavor) }
    and every flavor in wishes.must_haves { not wishes.clashes(flavor, labels) }
}

fn check_makes_sense(wishes: Wishes, labels: Labels) {
  claim succeeds == makes_sense(wishes, labels)

  if wishes.must_haves.size > wishes.size.spaces {
    fail calls.invalid("This box only holds {wishes.size.spaces}, so choose fewer must-haves.")
  }

  for flavor in wishes.must_haves {
    if wishes.nevers.has(flavor) {
      fail calls.invalid("{flavor} can't be both a must-have and a never.")
    }

    check_no_clash(wishes, flavor, labels)
  }
}

fn check_no_clash(wishes: Wishes, flavor: Str, labels: Labels) {
  if not wishes.clashes(flavor, labels) { return }
  cause = Clash(flavor, labels.get(flavor), wishes.avoids).cause()
  fail calls.invalid("{cause}, which this box avoids.")
}

fn check_room(wishes: Wishes, room: Int) {
  if wishes.size.spaces > room {
    fail calls.invalid("There aren't enough doughnuts left for a box of {wishes.size.spaces}.")
  }
}

fn check_left(wishes: Wishes, flavor: Str, left: Int) {
  if count_of(wishes.must_haves, flavor) <= left { return }
  if left == 0 { fail calls.invalid("There's no {flavor} left for this day.") }
  fail calls.invalid("We only have {left} {flavor} left for this day.")
}
