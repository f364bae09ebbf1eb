// A day's rules, tried without a server.
import ../share/allergens { Allergen }
import ./helpers { six }

const morning = Moment.epoch()
const evening = Moment.epoch() + 10h

pub fn bake_of(counts: [(Str, Count)]) -> Bake {
  Bake(evening, Map.of(counts, ((flavor, count)) => (Text(flavor), count)))
}

// ## Ordering

test "must-haves are reserved, down to the last one" {
  var bake = bake_of([("Glazed", 30), ("Maple", 3)])
  expect bake.place(six(["Maple", "Maple"]), morning) == 1
  expect bake.place(six(["Maple", "Maple"]), morning) fails e
    and e.message == "We only have 1 Maple left for this day."
  expect bake.place(six(["Maple"]), morning) == 2
  expect bake.place(six([each("Maple", "Lemon")]), morning) fails e
    and e.message.starts_with("There's no")
}

test "no more boxes are taken than there are doughnuts for" {
  var bake = bake_of([("Glazed", 12), ("Maple", 6)])
  _ = bake.place(Wishes { size: :dozen }, morning)
  expect bake.place(Wishes { size: :dozen }, morning) fails e
    and e.message == "There aren't enough doughnuts left for a box of 12."
  small = bake.place(six(), morning)
  expect bake.change(small, Wishes { size: :dozen }, morning) fails _
}

test "wishes that contradict themselves or overfill the box are refused" {
  var bake = bake_of([("Glazed", 30)])
  expect bake.place(six(["Glazed"], nevers: ["Glazed"]), morning) fails e
    and e.message == "Glazed can't be both a must-have and a never."
  expect bake.place(six(List.filled(7, Text("Glazed"))), morning) fails e
    and e.message == "This box only holds 6, so choose fewer must-haves."
}

test "an unlabeled must-have clashes with each allergen, and one with none of them never does" {
  var bake = bake_of([("Glazed", 30)])
  allergen = Allergen.all[each(0..7)]
  wishes = six(["Glazed"], avoids: [allergen])
  expect bake.place(wishes, morning) fails e
    and e.message
      == "Glazed isn't labeled, so it counts as containing {allergen.label}, which this box avoids."
  var labels: Labels = Map()
  labels["Glazed"] = []
  expect bake.place(wishes, morning, labels: labels) == 1
}

test "a change keeps its own reservations, and frees those that it drops" {
  var bake = bake_of([("Glazed", 10), ("Maple", 2)])
  first = bake.place(six(["Maple", "Maple"]), morning)
  second = bake.place(six(), morning)
  bake.change(first, six(["Maple", "Maple", "Glazed"]), morning)
  expect bake.change(second, six(["Maple"]), morning) fails _
  bake.change(first, six(["Maple"]), morning)
  bake.change(second, six(["Maple"]), morning)
  bake.withdraw(first, morning)
  expect bake.spare("Maple") == 1 and bake.place(six(), morning) == 3
}

test "a box that isn't there can't be withdrawn" {
  var bake = bake_of([("Glazed", 30)])
  expect bake.withdraw(1, morning) fails e and e.kind is :not_found
}

test "orders close at the very moment of the cutoff" {
  var bake = bake_of([("Glazed", 30)])
  number = bake.place(six(), evening - 1ms)
  expect bake.place(six(), evening) fails e and e.message.contains("have closed")
  expect bake.change(number, six(), evening) fails e and e.message.contains("have closed")
  expect bake.withdraw(number, evening) fails e and e.message.contains("have closed")
}

test "a day takes 500 boxes" {
  var bake = bake_of([("Glazed", 9_999)])
  for _ in 0..500 { _ = bake.place(six(), morning) }
  expect bake.place(six(), morning) fails e and e.message.contains("any more boxes")
}

// ## Filling

// Box 1 insists on both Maples and rules out Lemon, and box 2 leaves it all to the baker.
fn two_boxes() -> Bake {
  var bake = bake_of([("Glazed", 20), ("Jam", 9), ("Lemon", 3), ("Maple", 2)])
  _ = bake.place(six(["Maple", "Maple"], nevers: ["Lemon"]), morning)
  _ = bake.place(six(), morning)
  bake
}

fn two_filled_boxes() -> Bake {
  var bake = two_boxes()
  bake.close()
  bake
}

test "the fill leaves out nevers and other people's must-haves" {
  bake = two_filled_boxes()
  expect bake.order(1).surprises == ["Glazed", "Glazed", "Jam", "Jam"]
  expect bake.order(2).surprises == ["Glazed", "Glazed", "Jam", "Jam", "Lemon", "Lemon"]
  expect bake.empty_spaces() == 0
}

test "a space stays empty sooner than take a never" {
  var bake = bake_of([("Glazed", 20), ("Jam", 2)])
  _ = bake.place(six(nevers: ["Glazed"]), morning)
  bake.close()
  expect bake.order(1).surprises == ["Jam", "Jam"] and bake.empty_spaces() == 4
}

test "a half dozen and a later dozen share a shortage in proportion" {
  (count, shares) = each((6, [2, 4]), (7, [3, 4]), (12, [4, 8]))
  var bake = bake_of([("Glazed", 18)])
  _ = bake.place(six(), morning)
  _ = bake.place(Wishes { size: :dozen }, morning)
  bake.close()
  bake.set_counts(bake_of([("Glazed", Count(count))]).counts)
  expect [1, 2].map(number => bake.order(number).holds("Glazed")) == shares
  expect bake.empty_spaces() == 18 - count
}

test "must-haves count as filled spaces when a shortage is shared" {
  var bake = bake_of([("Glazed", 12), ("Maple", 6)])
  _ = bake.place(six(), morning)
  _ = bake.place(Wishes { size: :dozen, must_haves: List.filled(6, Text("Maple")) }, morning)
  bake.set_counts(bake_of([("Glazed", 5), ("Maple", 6)]).counts)
  bake.close()
  boxes = [bake.order(1), bake.order(2)]
  expect boxes.map(box => (box.holds("Glazed"), box.holds("Maple"), box.empty_spaces()))
    == [(4, 0, 2), (1, 6, 5)]
}

test "a swap can't use a never or a reserved doughnut, or take out a must-have" {
  var bake = two_filled_boxes()
  expect bake.swap(1, "Jam", "Lemon") fails e and e.message == "This customer has ruled out Lemon."
  expect bake.swap(2, "Jam", "Maple") fails e and e.message == "There's no Maple to spare."
  expect bake.swap(1, "Maple", "Jam") fails e and e.message.contains("isn't one of this box's")
}

test "each save of a box replaces what its customer was offered" {
  var bake = bake_of([("Glazed", 12)])
  _ = bake.place(six(), morning, ["Jam"])
  _ = bake.place(six(), morning, ["Jam"])
  bake.change(1, six(), morning, ["Lemon"])
  bake.set_counts(bake_of([("Jam", 12), ("Lemon", 12)]).counts)
  bake.close()
  expect bake.order(1).holds("Lemon") == 6 and bake.order(2).holds("Jam") == 6
  expect bake.offers.size == 2
}

test "a box from an earlier release takes any flavor but its nevers, until it's saved again" {
  var bake = Bake {
    ..bake_of([("Glazed", 12)]),
    orders: Map.of([1, 2], number => (number, Order { wishes: six(nevers: ["Glazed"]) })),
    last_number: 2,
  }

  bake.change(2, six(nevers: ["Glazed"]), morning)
  bake.set_counts(bake_of([("Glazed", 12), ("Walnut", 12)]).counts)
  bake.close()
  expect bake.order(1).holds("Walnut") == 6 and bake.kept_out(bake.order(1)).is_empty()
  expect bake.order(2).empty_spaces() == 6 and bake.kept_out(bake.order(2)) == ["Walnut"]
}

test "a swap lasts until the fill is started over" {
  var bake = two_filled_boxes()
  bake.swap(1, "Jam", "Glazed")
  bake.close()
  expect bake.order(1).surprises == ["Glazed", "Glazed", "Glazed", "Jam"]
  bake.refill()
  expect bake.orders == two_filled_boxes().orders
}

test "the largest day is filled to its last doughnut" {
  set_time_limit(5m)
  flavors = List.filled_by(30, i => "Flavor {i}")
  var bake =
    Bake(evening, Map.of(List.filled_by(30, i => i), i => (flavors[i], Count(55 + 10 * i))))
  for i in 0..max_boxes {
    _ = bake.place(Wishes { nevers: [flavors[i % 30], flavors[29 - i % 7]] }, morning)
  }

  bake.close()
  expect bake.room() == 0 and bake.empty_spaces() == 0
}

// ## What staff do

test "a count can't go below what's reserved, and nor can its flavor be dropped" {
  var bake = each(two_boxes(), two_filled_boxes())
  fewer = each(bake_of([("Glazed", 20), ("Maple", 1)]), bake_of([("Glazed", 20)]))
  expect bake.set_counts(fewer.counts) fails e
    and e.message == "Customers have been promised 2 Maple, so make at least that."
}

test "new counts are filled from at once, and what's short is flagged" {
  var bake = two_filled_boxes()
  bake.set_counts(bake_of([("Lemon", 20), ("Maple", 2)]).counts)
  expect bake.order(1).empty_spaces() == 4 and bake.order(2).holds("Lemon") == 6
}

test "a later cutoff opens the orders again, unless packing has begun" {
  var bake = two_filled_boxes()
  expect bake.set_cutoff(evening + 1h, evening + 1h) fails e and e.message.contains("has already")
  bake.set_cutoff(evening + 1h, evening)
  expect bake.is_open(evening) and bake.spare("Glazed") == 20

  bake.close()
  bake.confirm()
  bake.set_progress(1, :packed)
  if each(true, false) { bake.reopen() }
  expect bake.set_cutoff(evening + 2h, evening) fails e and e.message.contains("Packing has begun")
}

test "nothing is packed before the fill is confirmed, and the fill can't change after" {
  var bake = two_filled_boxes()
  expect bake.set_progress(1, each(:packed, :collected)) fails _
  bake.confirm()
  expect bake.refill() fails _
  expect bake.swap(1, "Jam", "Glazed") fails _
  expect bake.set_counts(bake_of([("Glazed", 99), ("Maple", 99)]).counts) fails _
}

test "when a tray is dropped, packed boxes keep what they have and the rest are filled again" {
  var bake = two_filled_boxes()
  bake.confirm()
  bake.set_progress(1, :packed)
  bake.reopen()
  bake.set_counts(bake_of([("Glazed", 20), ("Jam", 2), ("Maple", 2)]).counts)
  expect bake.order(1).holds("Jam") == 2 and bake.order(2).holds("Glazed") == 6
  expect bake.swap(1, "Jam", "Glazed") fails e and e.message.contains("already been packed")
  bake.set_progress(1, :collected)
  expect bake.cancel(1) fails e and e.message == "That box has already been picked up."
}

test "a canceled box's doughnuts go to the flagged spaces" {
  var bake = two_filled_boxes()
  bake.set_counts(bake_of([("Glazed", 4), ("Maple", 2)]).counts)
  expect bake.empty_spaces() == 6
  bake.cancel(1)
  expect bake.empty_spaces() == 0 and bake.order(2).holds("Maple") == 2
}

// ## Corrected labels

fn egg_in(flavors: [Text]) -> Labels {
  Map.of(["Glazed", "Lemon"], name => (Text(name), [Allergen.egg].filter(_ => flavors.has(name))))
}

// Box 1 avoids egg, and is filled with three Glazed and three Lemon while neither has any.
fn eggless_box(must_haves: List<Text>) -> Bake {
  var bake = bake_of([("Glazed", 24), ("Lemon", 12)])
  _ = bake.place(six(must_haves, avoids: [:egg]), morning, labels: egg_in([]))
  bake.close(egg_in([]))
  bake
}

test "a held box can't be packed or handed over, but can be taken back a step or canceled" {
  var bake = eggless_box(each([], ["Lemon", "Lemon", "Lemon"]))
  (from, to) =
    (each(Progress.waiting, :packed, :collected), each(Progress.waiting, :packed, :collected))
  bake.confirm(egg_in([]))
  bake.set_progress(1, from, egg_in([]))
  corrected = egg_in(["Lemon"])
  if from is :collected or to is :waiting {
    bake.set_progress(1, to, corrected)
    expect bake.order(1).is_held(corrected) == (to is not :collected)
  } else {
    expect bake.set_progress(1, to, corrected) fails e and e.message.contains("on hold")
    bake.cancel(1, corrected)
  }
}

test "a clashing surprise stops a fill from being confirmed until each one is swapped out" {
  var bake = eggless_box(["Lemon"])
  corrected = egg_in(["Lemon"])
  for _ in 0..2 {
    expect bake.confirm(corrected) fails e and e.message.contains("a surprise that clashes")
    bake.swap(1, "Lemon", "Glazed", corrected)
  }

  bake.confirm(corrected)
  expect bake.order(1).is_held(corrected) and bake.reserved("Lemon") == 1
}

test "a packed box that's on hold doesn't stop a reopened fill from being confirmed" {
  var bake = eggless_box([])
  bake.confirm(egg_in([]))
  bake.set_progress(1, :packed, egg_in([]))
  bake.reopen()
  corrected = egg_in(["Lemon"])
  expect bake.set_progress(1, :collected, corrected) fails e and e.message.contains("on hold")
  bake.confirm(corrected)
}
