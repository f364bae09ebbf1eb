import ./helpers { bake_of, no_labels, place_box, six }

test "filling again is advised when a spare doughnut helps only by way of another box" {
  var bake = bake_of([("Glazed", 11), ("Jam", 6), ("Lemon", 6)])
  for wishes in [
    six(nevers: ["Lemon"]),
    six(nevers: ["Jam", "Lemon"]),
    six(List.filled(6, Text("Jam"))),
  ] {
    _ = place_box(edit bake, wishes)
  }

  bake.close(no_labels)
  expect remedy_for(bake, no_labels) is some(:bake_more)

  // Box 1 is full, but can now take Jam, which leaves a Glazed for box 2.
  bake.confirm(no_labels)
  bake.cancel(3, no_labels)
  bake.reopen()
  expect remedy_for(bake, no_labels) is some(:fill_again)
  bake.refill(no_labels)
  expect remedy_for(bake, no_labels) is none
}
