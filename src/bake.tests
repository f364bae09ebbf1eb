// A day's rules, tried without a server.
import ../share/allergens { Allergen }
import ./helpers { bake_of, change_box, evening, morning, no_labels, place_box, six }

// ## Ordering

test "must-haves are reserved, down to the last one" {
  var bake = bake_of([("Glazed", 30), ("Maple", 3)])
  expect place_box(edit bake, six(["Maple", "Maple"])) == 1
  expect place_box(edit bake, six(["Maple", "Maple"])) fails e
    and e.message == "We only have 1 Maple left for this day."
  expect place_box(edit bake, six(["Maple"])) == 2
  expect place_box(edit bake, six([each("Maple", "Lemon")])) fails e
    and e.message.starts_with("There's no")
}

test "no more boxes are taken than there are doughnuts for" {
  var bake = bake_of([("Glazed", 12), ("Maple", 6)])
  _ = place_box(edit bake, Wishes { size: :dozen })
  expect place_box(edit bake, Wishes { size: :dozen }) fails e
    and e.message == "There aren't enough doughnuts left for a box of 12."
  small = place_box(edit bake, six())
  expect change_box(edit bake, small, Wishes { size: :dozen }) fails _
}

test "wishes that contradict themselves or overfill the box are refused" {
  var bake = bake_of([("Glazed", 30)])
  expect place_box(edit bake, six(["Glazed"], nevers: ["Glazed"])) fails e
    and e.message == "Glazed can't be both a must-have and a never."
  expect place_box(edit bake, six(List.filled(7, Text("Glazed")))) fails e
    and e.message == "This box only holds 6, so choose fewer must-haves."
}

test "an unlabeled must-have clashes with each allergen, and one with none of them never does" {
  var bake = bake_of([("Glazed", 30)])
  allergen = Allergen.all[each(0..7)]
  wishes = six(["Glazed"], avoids: [allergen])
  expect place_box(edit bake, wishes) fails e
    and e.message
      == "Glazed isn't labeled, so it counts as containing {allergen.label}, which this box avoids."
  var labels: Labels = Map()
  labels["Glazed"] = []
  expect bake.place(wishes, morning, [], labels) == 1
}

test "a change keeps its own reservations, and frees those that it drops" {
  var bake = bake_of([("Glazed", 10), ("Maple", 2)])
  first = place_box(edit bake, six(["Maple", "Maple"]))
  second = place_box(edit bake, six())
  change_box(edit bake, first, six(["Maple", "Maple", "Glazed"]))
  expect change_box(edit bake, second, six(["Maple"])) fails _
  change_box(edit bake, first, six(["Maple"]))
  change_box(edit bake, second, six(["Maple"]))
  bake.withdraw(first, morning)
  expect bake.spare("Maple") == 1 and place_box(edit bake, six()) == 3
}

test "a box that isn't there can't be withdrawn" {
  var bake = bake_of([("Glazed", 30)])
  expect bake.withdraw(1, morning) fails e and e.kind is :not_found
}

test "orders close at the very moment of the cutoff" {
  var bake = bake_of([("Glazed", 30)])
  number = bake.place(six(), evening - 1ms, [], no_labels)
  expect bake.place(six(), evening, [], no_labels) fails e and e.message.contains("have closed")
  expect bake.change(number, six(), evening, [], no_labels) fails e
    and e.message.contains("have closed")
  expect bake.withdraw(number, evening) fails e and e.message.contains("have closed")
}

test "a day takes 500 boxes" {
  var bake = bake_of([("Glazed", 9_999)])
  for _ in 0..500 { _ = place_box(edit bake, six()) }
  expect place_box(edit bake, six()) fails e and e.message.contains("any more boxes")
}

// ## Filling

// Box 1 insists on both Maples and rules out Lemon, and box 2 leaves it all to the baker.
fn two_boxes() -> Bake {
  var bake = bake_of([("Glazed", 20), ("Jam", 9), ("Lemon", 3), ("Maple", 2)])
  _ = place_box(edit bake, six(["Maple", "Maple"], nevers: ["Lemon"]))
  _ = place_box(edit bake, six())
  bake
}

fn two_filled_boxes() -> Bake {
  var bake = two_boxes()
  bake.close(no_labels)
  bake
}

test "the fill leaves out nevers and other people's must-haves" {
  bake = two_filled_boxes()
  expect bake.order(1).surprises == ["Glazed", "Glazed", "Jam", "Jam"]
  expect bake.order(2).surprises == ["Glazed", "Glazed", "Jam", "Jam", "Lemon", "Lemon"]
  expect bake.empty_spaces() == 0
}

test "a space stays empty sooner than take a never" {
  var bake = bake_of([("Glazed", 20), ("Jam", 2)])
  _ = place_box(edit bake, six(nevers: ["Glazed"]))
  bake.close(no_labels)
  expect bake.order(1).surprises == ["Jam", "Jam"] and bake.empty_spaces() == 4
}

test "a half dozen and a later dozen share a shortage in proportion" {
  (count, shares) = each((6, [2, 4]), (7, [3, 4]), (12, [4, 8]))
  var bake = bake_of([("Glazed", 18)])
  _ = place_box(edit bake, six())
  _ = place_box(edit bake, Wishes { size: :dozen })
  bake.close(no_labels)
  bake.set_counts(bake_of([("Glazed", Count(count))]).counts, no_labels)
  expect [1, 2].map(number => bake.order(number).holds("Glazed")) == shares
  expect bake.empty_spaces() == 18 - count
}

test "must-haves count as filled spaces when a shortage is shared" {
  var bake = bake_of([("Glazed", 12), ("Maple", 6)])
  _ = place_box(edit bake, six())
  _ = place_box(edit bake, Wishes { size: :dozen, must_haves: List.filled(6, Text("Maple")) })
  bake.set_counts(bake_of([("Glazed", 5), ("Maple", 6)]).counts, no_labels)
  bake.close(no_labels)
  boxes = [bake.order(1), bake.order(2)]
  expect boxes.map(box => (box.holds("Glazed"), box.holds("Maple"), box.empty_spaces()))
    == [(4, 0, 2), (1, 6, 5)]
}

test "a swap can't use a never or a reserved doughnut, or take out a must-have" {
  var bake = two_filled_boxes()
  expect bake.swap(1, "Jam", "Lemon", no_labels) fails e
    and e.message == "This customer has ruled out Lemon."
  expect bake.swap(2, "Jam", "Maple", no_labels) fails e
    and e.message == "There's no Maple to spare."
  expect bake.swap(1, "Maple", "Jam", no_labels) fails e
    and e.message.contains("isn't one of this box's")
}

test "each save of a box replaces what its customer was offered" {
  var bake = bake_of([("Glazed", 12)])
  _ = bake.place(six(), morning, ["Jam"], no_labels)
  _ = bake.place(six(), morning, ["Jam"], no_labels)
  bake.change(1, six(), morning, ["Lemon"], no_labels)
  bake.set_counts(bake_of([("Jam", 12), ("Lemon", 12)]).counts, no_labels)
  bake.close(no_labels)
  expect bake.order(1).holds("Lemon") == 6 and bake.order(2).holds("Jam") == 6
  expect bake.offers.size == 2
}

test "a box from an earlier release takes any flavor but its nevers, until it's saved again" {
  var bake = Bake {
    ..bake_of([("Glazed", 12)]),
    orders: Map.of([1, 2], number => (number, Order { wishes: six(nevers: ["Glazed"]) })),
    last_number: 2,
  }

  change_box(edit bake, 2, six(nevers: ["Glazed"]))
  bake.set_counts(bake_of([("Glazed", 12), ("Walnut", 12)]).counts, no_labels)
  bake.close(no_labels)
  expect bake.order(1).holds("Walnut") == 6 and bake.kept_out(bake.order(1), no_labels).is_empty()
  expect bake.order(2).empty_spaces() == 6 and bake.kept_out(bake.order(2), no_labels) == ["Walnut"]
}

test "a swap lasts until the fill is started over" {
  var bake = two_filled_boxes()
  bake.swap(1, "Jam", "Glazed", no_labels)
  bake.close(no_labels)
  expect bake.order(1).surprises == ["Glazed", "Glazed", "Glazed", "Jam"]
  bake.refill(no_labels)
  expect bake.orders == two_filled_boxes().orders
}

test "the largest day is filled to its last doughnut" {
  set_time_limit(5m)
  flavors = List.filled_by(30, i => "Flavor {i}")
  var bake =
    Bake(evening, Map.of(List.filled_by(30, i => i), i => (flavors[i], Count(55 + 10 * i))))
  for i in 0..max_boxes {
    _ = place_box(edit bake, Wishes { nevers: [flavors[i % 30], flavors[29 - i % 7]] })
  }

  bake.close(no_labels)
  expect bake.room() == 0 and bake.empty_spaces() == 0
}

// ## What staff do

test "a count can't go below what's reserved, and nor can its flavor be dropped" {
  var bake = each(two_boxes(), two_filled_boxes())
  fewer = each(bake_of([("Glazed", 20), ("Maple", 1)]), bake_of([("Glazed", 20)]))
  expect bake.set_counts(fewer.counts, no_labels) fails e
    and e.message == "Customers have been promised 2 Maple, so make at least that."
}

test "new counts are filled from at once, and what's short is flagged" {
  var bake = two_filled_boxes()
  bake.set_counts(bake_of([("Lemon", 20), ("Maple", 2)]).counts, no_labels)
  expect bake.order(1).empty_spaces() == 4 and bake.order(2).holds("Lemon") == 6
}

test "a later cutoff opens the orders again, unless packing has begun" {
  var bake = two_filled_boxes()
  expect bake.set_cutoff(evening + 1h, evening + 1h) fails e and e.message.contains("has already")
  bake.set_cutoff(evening + 1h, evening)
  expect bake.is_open(evening) and bake.spare("Glazed") == 20

  bake.close(no_labels)
  bake.confirm(no_labels)
  bake.set_progress(1, :packed, no_labels)
  if each(true, false) { bake.reopen() }
  expect bake.set_cutoff(evening + 2h, evening) fails e and e.message.contains("Packing has begun")
}

test "nothing is packed before the fill is confirmed, and the fill can't change after" {
  var bake = two_filled_boxes()
  expect bake.set_progress(1, each(:packed, :collected), no_labels) fails _
  bake.confirm(no_labels)
  expect bake.refill(no_labels) fails _
  expect bake.swap(1, "Jam", "Glazed", no_labels) fails _
  expect bake.set_counts(bake_of([("Glazed", 99), ("Maple", 99)]).counts, no_labels) fails _
}

test "when a tray is dropped, packed boxes keep what they have and the rest are filled again" {
  var bake = two_filled_boxes()
  bake.confirm(no_labels)
  bake.set_progress(1, :packed, no_labels)
  bake.reopen()
  bake.set_counts(bake_of([("Glazed", 20), ("Jam", 2), ("Maple", 2)]).counts, no_labels)
  expect bake.order(1).holds("Jam") == 2 and bake.order(2).holds("Glazed") == 6
  expect bake.swap(1, "Jam", "Glazed", no_labels) fails e
    and e.message.contains("already been packed")
  bake.set_progress(1, :collected, no_labels)
  expect bake.cancel(1, no_labels) fails e and e.message == "That box has already been picked up."
}

test "a canceled box's doughnuts go to the flagged spaces" {
  var bake = two_filled_boxes()
  bake.set_counts(bake_of([("Glazed", 4), ("Maple", 2)]).counts, no_labels)
  expect bake.empty_spaces() == 6
  bake.cancel(1, no_labels)
  expect bake.empty_spaces() == 0 and bake.order(2).holds("Maple") == 2
}

// ## Corrected labels

fn egg_in(flavors: [Text]) -> Labels {
  Map.of(["Glazed", "Lemon"], name => (Text(name), [Allergen.egg].filter(_ => flavors.has(name))))
}

// Box 1 avoids egg, and is filled with three Glazed and three Lemon while neither has any.
fn eggless_box(must_haves: List<Text>) -> Bake {
  var bake = bake_of([("Glazed", 24), ("Lemon", 12)])
  _ = bake.place(six(must_haves, avoids: [:egg]), morning, [], egg_in([]))
  bake.close(egg_in([]))
  bake
}

test "a held box can't be packed or handed over, but can be taken back a step or canceled" {
  var bake = eggless_box(each([], ["Lemon", "Lemon", "Lemon"]))
  (from, to) =
    (each(Progress.waiting, :packed, :collected), each(Progress.waiting, :packed, :collected))
  bake.confirm(egg_in([]))
  bake.set_progress(1, from, egg_in([]))
  corrected = egg_in(["Lemon"])
  if from is :collected or to is :waiting {
    bake.set_progress(1, to, corrected)
    expect bake.order(1).is_held(corrected) == (to is not :collected)
  } else {
    expect bake.set_progress(1, to, corrected) fails e and e.message.contains("on hold")
    bake.cancel(1, corrected)
  }
}

test "a clashing surprise stops a fill from being confirmed until each one is swapped out" {
  var bake = eggless_box(["Lemon"])
  corrected = egg_in(["Lemon"])
  for _ in 0..2 {
    expect bake.confirm(corrected) fails e and e.message.contains("a surprise that clashes")
    bake.swap(1, "Lemon", "Glazed", corrected)
  }

  bake.confirm(corrected)
  expect bake.order(1).is_held(corrected) and bake.reserved("Lemon") == 1
}

test "a packed box that's on hold doesn't stop a reopened fill from being confirmed" {
  var bake = eggless_box([])
  bake.confirm(egg_in([]))
  bake.set_progress(1, :packed, egg_in([]))
  bake.reopen()
  corrected = egg_in(["Lemon"])
  expect bake.set_progress(1, :collected, corrected) fails e and e.message.contains("on hold")
  bake.confirm(corrected)
}
