// A day's rules, tried without a server.
const morning = Moment.epoch()
const evening = Moment.epoch() + 10h

pub fn bake_of(counts: [(Str, Count)]) -> Bake {
  Bake(evening, Map.of(counts, ((flavor, count)) => (Text(flavor), count)))
}

pub fn six(must_haves: List<Text> = [], nevers: List<Text> = []) -> Wishes {
  Wishes { size: :half_dozen, must_haves, nevers }
}

// ## Ordering

test "must-haves are reserved, down to the last one" {
  var bake = bake_of([("Glazed", 30), ("Maple", 3)])
  expect bake.place(six(["Maple", "Maple"]), morning) == 1
  expect bake.place(six(["Maple", "Maple"]), morning) fails e
    and e.message == "We only have 1 Maple left for this day."
  expect bake.place(six(["Maple"]), morning) == 2
  expect bake.place(six([each("Maple", "Lemon")]), morning) fails e
    and e.message.starts_with("There's no")
}

test "no more boxes are taken than there are doughnuts for" {
  var bake = bake_of([("Glazed", 12), ("Maple", 6)])
  _ = bake.place(Wishes { size: :dozen }, morning)
  expect bake.place(Wishes { size: :dozen }, morning) fails e
    and e.message == "There aren't enough doughnuts left for a box of 12."
  small = bake.place(six(), morning)
  expect bake.change(small, Wishes { size: :dozen }, morning) fails _
}

test "wishes that contradict themselves or overfill the box are refused" {
  var bake = bake_of([("Glazed", 30)])
  expect bake.place(six(["Glazed"], nevers: ["Glazed"]), morning) fails e
    and e.message == "Glazed can't be both a must-have and a never."
  expect bake.place(six(List.filled(7, Text("Glazed"))), morning) fails e
    and e.message == "This box only holds 6, so choose fewer must-haves."
}

test "a change keeps its own reservations, and frees those that it drops" {
  var bake = bake_of([("Glazed", 10), ("Maple", 2)])
  first = bake.place(six(["Maple", "Maple"]), morning)
  second = bake.place(six(), morning)
  bake.change(first, six(["Maple", "Maple", "Glazed"]), morning)
  expect bake.change(second, six(["Maple"]), morning) fails _
  bake.change(first, six(["Maple"]), morning)
  bake.change(second, six(["Maple"]), morning)
  bake.withdraw(first, morning)
  expect bake.spare("Maple") == 1 and bake.place(six(), morning) == 3
}

test "orders close at the very moment of the cutoff" {
  var bake = bake_of([("Glazed", 30)])
  number = bake.place(six(), evening - 1ms)
  expect bake.place(six(), evening) fails e and e.message.contains("have closed")
  expect bake.change(number, six(), evening) fails e and e.message.contains("have closed")
  expect bake.withdraw(number, evening) fails e and e.message.contains("have closed")
}

test "a day takes 500 boxes" {
  var bake = bake_of([("Glazed", 9_999)])
  for _ in 0..500 { _ = bake.place(six(), morning) }
  expect bake.place(six(), morning) fails e and e.message.contains("any more boxes")
}
