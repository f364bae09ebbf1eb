// These tests break each rule in `State.rules` on purpose. The mutations never do, so nothing else
// would notice if a rule were weakened or removed.

const plain_ring = SavedFlavor { description: "", look: Look {} }

// Returns whether the rules let `user_id` make this edit, starting from a State that has one
// flavor.
fn is_allowed(user_id: Str, role: Int = 0, make_edit: fn(edit State)) -> Bool {
  var before = State {}
  before.flavors.insert("Glazed", plain_ring)
  var after = copy before, tx = saved_state.fake_tx(user_id, Moment.epoch(), role)
  make_edit(edit after)
  saved_state.run_rules(before, after, edit tx)
  tx.broken_rule is none  // It's an Error, whose text() is the rule's message, or else its name.
}

test "only staff can set someone else's name" {
  expect is_allowed("ann", current => current.names.put("ann", "Ann"))
  expect not is_allowed("bo", current => current.names.put("ann", "Ann"))
  expect is_allowed("bo", Role.staff.rank(), current => current.names.put("ann", "Ann"))
}

test "only staff change flavors, and none is renamed or removed" {
  staff = Role.staff.rank()
  expect is_allowed("sam", staff, current => current.flavors.put("Maple", plain_ring))
  expect not is_allowed("ann", current => current.flavors.put("Maple", plain_ring))
  expect not is_allowed("sam", staff, current => current.flavors.remove("Glazed"))
}

test "only an admin changes the shop's settings" {
  expect is_allowed("al", Role.admin.rank(), current => { current.shop.name = "Holes" })
  expect not is_allowed("sam", Role.staff.rank(), current => { current.shop.name = "Holes" })
}
