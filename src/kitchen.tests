import ./bake { bake_of }
import ./helpers { six }

test "filling again is advised when a spare doughnut helps only by way of another box" {
  var bake = bake_of([("Glazed", 11), ("Jam", 6), ("Lemon", 6)])
  for wishes in [
    six(nevers: ["Lemon"]),
    six(nevers: ["Jam", "Lemon"]),
    six(List.filled(6, Text("Jam"))),
  ] {
    _ = bake.place(wishes, Moment.epoch())
  }

  bake.close()
  expect remedy_for(bake) is some(:bake_more)

  // Box 1 is full, but can now take Jam, which leaves a Glazed for box 2.
  bake.confirm()
  bake.cancel(3)
  bake.reopen()
  expect remedy_for(bake) is some(:fill_again)
  bake.refill()
  expect remedy_for(bake) is none
}
