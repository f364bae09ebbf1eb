// Filling the open spaces, and what staff can change while they review the fill.
part of bake

// Ends the ordering and fills the boxes, if that hasn't been done yet.
pub fn Bake.close(edit self) {
  if @stage is not :ordering { return }
  @stage = :reviewing
  @fill()
}

// Starts the fill over, which undoes any swaps.
pub fn Bake.refill(edit self) {
  @check_reviewing()
  @fill()
}

pub fn Bake.swap(edit self, number: Int, given: Str, taken: Str) {
  @check_reviewing()
  order = copy @order(number)
  if order.progress is not :waiting { fail calls.invalid("That box has already been packed.") }
  position = order.surprises.find(given)
    else fail calls.invalid("{given} isn't one of this box's surprises.")
  if order.wishes.nevers.has(taken) { fail calls.invalid("This customer has ruled out {taken}.") }
  if @spare(taken) == 0 { fail calls.invalid("There's no {taken} to spare.") }

  var surprises = copy order.surprises
  surprises[position] = taken
  @put_order(number, Order { ..order, surprises })
}

pub fn Bake.empty_spaces(self) -> Int { @orders.values().sum(order => order.empty_spaces()) }

fn Bake.check_reviewing(self) {
  match @stage {
    :ordering => fail calls.invalid("This day is still taking orders, so it has no fill yet.")
    :confirmed => fail calls.invalid("This day's fill has already been confirmed.")
    :reviewing => {}
  }
}

// All that differs is the surprises in boxes that haven't been packed.
spec fn only_refills(before: Map<Int, Order>, after: Map<Int, Order>) -> Bool {
  every number: Int {
    match (before.get(number), after.get(number)) {
      (some(was), some(order)) => order.wishes == was.wishes
        and order.progress == was.progress
        and (was.progress is :waiting or order.surprises == was.surprises)
      (none, none) => true
      else => false
    }
  }
}

// Fills every box that hasn't been packed, from scratch.
fn Bake.fill(edit self) {
  claim only_refills(old @orders, @orders)

  @clear_surprises()
  flavors = @counts.keys()
  numbers = @orders.filter((_, order) => order.progress is :waiting).keys().sorted()
  boxes = numbers.filter_map(number => @orders.get(number)?.to_deal(flavors))
  for turn, surprises in dealing.deal(flavors.map(flavor => @spare(flavor)), boxes) {
    invariant only_refills(old @orders, @orders)

    @add_surprises(numbers[turn], surprises.map(position => flavors[position]))
  }
}

// The dealing isn't proved, so this takes nothing about its answer on trust.
fn Bake.add_surprises(edit self, number: Int, surprises: List<Text>) {
  order = copy (@orders.get(number) else panic("only the day's boxes are dealt to"))
  if order.progress is not :waiting { panic("a packed box isn't dealt to") }
  for flavor in surprises {
    if count_of(surprises, flavor) > @spare(flavor) { panic("only spare doughnuts are dealt") }
  }

  @put_order(number, Order { ..order, surprises })
}

fn Bake.clear_surprises(edit self) {
  claim only_refills(old @orders, @orders)

  for number in @orders.keys() {
    invariant only_refills(old @orders, @orders)

    if @orders.get(number) is some(order) and order.progress is :waiting {
      @put_order(number, Order { wishes: order.wishes })
    }
  }
}
