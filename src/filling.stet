// Filling the open spaces, and what staff can change while they review the fill.
part of bake

// Ends the ordering and fills the boxes, if that hasn't been done yet.
pub fn Bake.close(edit self, labels: Labels) {
  // Whatever was ordered, no day is left unfilled at its cutoff.
  claim never panics
  claim terminates
  claim if old @stage is :ordering {
    @stage is :reviewing and @is_well_filled(labels) and not @has_clash_to_clear(labels)
  } else {
    identical(self, old self)
  }

  if @stage is not :ordering { return }
  @stage = :reviewing
  @fill(labels)
}

// Starts the fill over, which undoes any swaps.
pub fn Bake.refill(edit self, labels: Labels) {
  claim succeeds == (old @stage is :reviewing)
  claim if succeeds { @is_well_filled(labels) and not @has_clash_to_clear(labels) }

  @check_reviewing()
  @fill(labels)
}

pub fn Bake.swap(edit self, number: Int, given: Str, taken: Str, labels: Labels) {
  claim succeeds
    == (old @stage is :reviewing
      and (old @orders).get(number) is some(was)
      and was.progress is :waiting
      and was.surprises.has(given)
      and not was.wishes.nevers.has(taken)
      and not was.wishes.clashes(taken, labels)
      and was_offered(old @offers, was.offer, taken)
      and (old self).spare(taken) > 0)
  claim if succeeds and (old @orders).get(number) is some(was) {
    @orders.get(number) is some(order) and every flavor: Text {
      order.holds(flavor) == was.holds(flavor) - Int(flavor == given) + Int(flavor == taken)
    }
  }

  claim differs_only_at(old self, self, number)

  @check_reviewing()
  order = copy @order(number)
  if order.progress is not :waiting { fail calls.invalid("That box has already been packed.") }
  position = order.surprises.find(given)
    else fail calls.invalid("{given} isn't one of this box's surprises.")
  if order.wishes.nevers.has(taken) { fail calls.invalid("This customer has ruled out {taken}.") }
  check_no_clash(order.wishes, taken, labels)
  if not @accepts(order, taken, labels) {
    fail calls.invalid("This customer wasn't offered {taken}, so it's kept out.")
  }

  if @spare(taken) == 0 { fail calls.invalid("There's no {taken} to spare.") }

  var surprises = copy order.surprises
  surprises[position] = taken
  @put_order(number, Order(order.wishes, order.offer, surprises))
}

pub fn Bake.empty_spaces(self) -> Int { @orders.values().sum(order => order.empty_spaces()) }

fn Bake.check_reviewing(self) {
  match @stage {
    :ordering => fail calls.invalid("This day is still taking orders, so it has no fill yet.")
    :confirmed => fail calls.invalid("This day's fill has already been confirmed.")
    :reviewing => {}
  }
}

// All that differs is the surprises in boxes that haven't been packed.
spec fn only_refills(before: Map<Int, Order>, after: Map<Int, Order>) -> Bool {
  every number: Int {
    match (before.get(number), after.get(number)) {
      (some(was), some(order)) => order.wishes == was.wishes
        and order.progress == was.progress
        and (was.progress is :waiting or order.surprises == was.surprises)
      (none, none) => true
      else => false
    }
  }
}

// No spare doughnut could fill a space in a box that's still to be packed, or save it a repeat.
pub spec fn Bake.is_well_filled(self, labels: Labels) -> Bool {
  every _, order in @orders {
    every flavor: Text {
      if order.progress is :waiting
          and @spare(flavor) > 0
          and was_offered(@offers, order.offer, flavor)
          and not order.wishes.clashes(flavor, labels) {
        has_no_use_for(flavor, order.wishes, order.surprises)
      }
    }
  }
}

spec fn has_no_use_for(flavor: Text, wishes: Wishes, surprises: [Text]) -> Bool {
  held = count_of(wishes.must_haves, flavor) + count_of(surprises, flavor)
  wishes.nevers.has(flavor)
    or (wishes.must_haves.size + surprises.size == wishes.size.spaces and every given in surprises {
      count_of(wishes.must_haves, given) + count_of(surprises, given) <= held + 1
    })
}

// Fills every box that hasn't been packed, from scratch.
fn Bake.fill(edit self, labels: Labels) {
  claim only_refills(old @orders, @orders) and @is_well_filled(labels)
  claim not @has_clash_to_clear(labels)

  @clear_surprises()
  numbers = @unpacked()
  @add_all_surprises(numbers, @surprises_for(numbers, labels))
}

fn Bake.add_all_surprises(edit self, numbers: [Int], dealt: [List<Text>]) {
  proved require dealt.size == numbers.size and is_rising(numbers)
  proved require every turn, number in numbers {
    @orders.get(number) is some(order)
      and order.progress is :waiting
      and order.surprises.is_empty()
      and suits(order.wishes, dealt[turn])
      and every flavor in dealt[turn] { was_offered(@offers, order.offer, flavor) }
  }

  proved require every flavor: Text { total_of(dealt, flavor) <= @spare(flavor) }
  claim only_refills(old @orders, @orders)
  claim every turn, number in numbers { @orders.get(number)?.surprises == dealt[turn] }
  claim every flavor: Text {
    @spare(flavor) == (old self).spare(flavor) - total_of(dealt, flavor)
  }

  for turn, surprises in dealt {
    invariant every flavor: Text {
      @spare(flavor) - total_of(dealt[turn..], flavor)
        == (old self).spare(flavor) - total_of(dealt, flavor)
    }

    invariant every position, number in numbers {
      @orders.get(number) is some(order)
        and if position < turn {
          order.surprises == dealt[position]
        } else {
          order.surprises.is_empty()
        }
    }

    @add_surprises(numbers[turn], surprises)
  }
}

spec fn is_rising(numbers: [Int]) -> Bool {
  every j in 0..numbers.size {
    every i in 0..j { numbers[i] < numbers[j] }
  }
}

spec fn total_of(boxes: [List<Text>], flavor: Text) -> Int {
  claim result >= 0

  boxes.sum(surprises => Int(count_of(surprises, flavor)))
}

// Returns their numbers, from the earliest order.
fn Bake.unpacked(self) -> List<Int> {
  claim every number: Int {
    result.has(number) == (@orders.get(number)?.progress == :waiting)
  }

  claim is_rising(result)

  @orders.keys().filter(number => @orders[number].progress is :waiting).sorted()
}

fn Bake.surprises_for(self, numbers: [Int], labels: Labels) -> List<List<Text>> {
  proved require every number in numbers { @orders.get(number)?.surprises.size == 0 }
  claim result.size == numbers.size
  claim every turn, number in numbers { suits(@orders[number].wishes, result[turn]) }
  claim every turn, number in numbers {
    every flavor in result[turn] { was_offered(@offers, @orders[number].offer, flavor) }
  }

  claim every turn, number in numbers {
    every flavor in result[turn] { not @orders[number].wishes.clashes(flavor, labels) }
  }

  claim every flavor: Text { total_of(result, flavor) <= @spare(flavor) }
  claim every turn, number in numbers {
    every flavor: Text {
      if total_of(result, flavor) < @spare(flavor)
          and was_offered(@offers, @orders[number].offer, flavor)
          and not @orders[number].wishes.clashes(flavor, labels) {
        has_no_use_for(flavor, @orders[number].wishes, result[turn])
      }
    }
  }

  flavors = @counts.keys()
  boxes = numbers.map(number => {
    @orders[number].to_deal(flavors, @kept_out(@orders[number], labels), labels)
  })

  spec open_boxes = boxes
  dealt = dealing.deal(flavors.map(flavor => @spare(flavor)), boxes)
  surprises = dealt.map(positions => named(positions, flavors))
  prove every position, flavor in flavors {
    total_of(surprises, flavor) == dealt.sum(positions => positions.count_of(position))
  }

  prove every flavor: Text { flavors.has(flavor) or total_of(surprises, flavor) == 0 }
  prove every turn, number in numbers {
    every position, flavor in flavors {
      count_of(@orders[number].wishes.must_haves, flavor) + count_of(surprises[turn], flavor)
        == open_boxes[turn].held[position] + dealt[turn].count_of(position)
    }
  }

  surprises
}

fn named(positions: [Size], flavors: [Text]) -> List<Text> {
  proved require every position in positions { position < flavors.size }
  proved require every j in 0..flavors.size {
    every i in 0..j { flavors[i] != flavors[j] }
  }

  claim result.size == positions.size
    and every i, flavor in result { flavor == flavors[positions[i]] }
  claim every position, flavor in flavors {
    count_of(result, flavor) == positions.count_of(position)
  }

  claim every flavor: Text { flavors.has(flavor) or count_of(result, flavor) == 0 }

  positions.map(position => flavors[position])
}

fn Bake.add_surprises(edit self, number: Int, surprises: List<Text>) {
  proved require @orders.get(number) is some(order)
    and order.surprises.is_empty()
    and suits(order.wishes, surprises)
    and every flavor in surprises { was_offered(@offers, order.offer, flavor) }
  proved require every flavor in surprises { count_of(surprises, flavor) <= @spare(flavor) }
  claim every flavor: Text {
    @spare(flavor) == (old self).spare(flavor) - count_of(surprises, flavor)
  }

  @put_order(number, Order(@orders[number].wishes, @orders[number].offer, surprises))
}

// How many of a flavor are must-haves, or have been packed.
spec fn owed_in(orders: Map<Int, Order>, flavor: Text) -> Int {
  orders.values().sum(order => if order.progress is :waiting {
    Int(count_of(order.wishes.must_haves, flavor))
  } else {
    order.holds(flavor)
  })
}

fn Bake.clear_surprises(edit self) {
  claim every flavor: Text { promised_in(@orders, flavor) == owed_in(old @orders, flavor) }
  claim only_refills(old @orders, @orders)
  claim every _, order in @orders { order.progress is not :waiting or order.surprises.is_empty() }

  numbers = @orders.keys()
  for done, number in numbers {
    invariant only_refills(old @orders, @orders)
    invariant every flavor: Text { owed_in(@orders, flavor) == owed_in(old @orders, flavor) }
    invariant every earlier in numbers[..done] {
      @orders.get(earlier) is some(order)
        and (order.progress is not :waiting or order.surprises.is_empty())
    }

    if @orders.get(number) is some(order) and order.progress is :waiting {
      @put_order(number, Order(order.wishes, order.offer))
    }
  }
}
