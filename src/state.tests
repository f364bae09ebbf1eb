// These tests break each rule in `State.rules` on purpose. The mutations never do, so nothing else
// would notice if a rule were weakened or removed.

import ../share/wishes { Progress }
import ./helpers { bake_of, change_box, morning, no_labels, place_box, six, tuesday, wednesday }

const staff = Role.staff.rank()
const plain_ring = SavedFlavor { description: "", look: Look {} }

type BoxStage = ordered | canceled | filled | confirmed | collected

// Returns whether the rules let `user_id` make this edit, in a shop where Ann has ordered box 1.
fn is_allowed(
  user_id: Str,
  role: Int = 0,
  now: Moment = morning,
  box: BoxStage = :ordered,
  make_edit: fn(edit State),
) -> Bool {
  var before = State {}
  before.flavors.insert("Glazed", plain_ring)
  before.bakes.insert(tuesday, bake_of([("Glazed", 30)]))
  place(edit before, "ann")
  if box is :canceled { cancel(edit before) }
  if box is :filled | :confirmed | :collected { close(edit before) }
  if box is :confirmed | :collected { edit_bake(edit before, bake => bake.confirm(no_labels)) }
  if box is :collected {
    edit_bake(edit before, bake => bake.set_progress(1, :collected, no_labels))
    edit_bake(edit before, bake => bake.reopen())
  }

  is_allowed_from(before, user_id, role, now, make_edit)
}

fn is_allowed_from(
  before: State,
  user_id: Str,
  role: Int,
  now: Moment,
  make_edit: fn(edit State),
) -> Bool {
  var after = copy before, tx = saved_state.fake_tx(user_id, now, role)
  make_edit(edit after)
  saved_state.run_rules(before, after, edit tx)
  tx.broken_rule is none  // It's an Error, whose text() is the rule's message, or else its name.
}

fn edit_bake(edit current: State, change: fn(edit Bake) fails calls.CallError) {
  _ = current.bakes.update(tuesday, change) catch e { panic("{e.message}") }
}

fn give_ticket(edit current: State, number: Int, owner: Str, note: Str = "") {
  current.tickets.put((tuesday, number), Private(owner, Ticket { name: "Someone", note }))
}

fn place(edit current: State, owner: Str) {
  var number = 0
  edit_bake(edit current, bake => { number = place_box(edit bake, six()) })
  give_ticket(edit current, number, owner)
}

fn withdraw(edit current: State) {
  edit_bake(edit current, bake => bake.withdraw(1, morning))
  current.tickets.remove((tuesday, 1))
}

fn drop_box(edit current: State) { edit_bake(edit current, bake => bake.cancel(1, no_labels)) }

fn give_reason(edit current: State, reason: Str) {
  current.tickets.put((tuesday, 1), Private("ann", Ticket {
    name: "Someone",
    note: "",
    canceled_because: reason,
  }))
}

fn cancel(edit current: State) {
  drop_box(edit current)
  give_reason(edit current, "The oven broke.")
}

// Replaces the day with one that has no boxes. It may have taken some numbers.
fn replace_day(edit current: State, numbers_used: Int) {
  current.bakes.put(tuesday, bake_of([("Glazed", 30)]))
  for _ in 0..numbers_used {
    edit_bake(edit current, bake => {
      number = place_box(edit bake, six())
      bake.cancel(number, no_labels)
    })
  }
}

fn insist(edit current: State) {
  edit_bake(edit current, bake => change_box(edit bake, 1, six(["Glazed"])))
}

fn avoid_egg(edit current: State) {
  edit_bake(edit current, bake => change_box(edit bake, 1, six(avoids: [:egg])))
}

fn let_walnut_in(edit current: State) {
  edit_bake(edit current, bake => bake.change(1, six(), morning, ["Walnut"], no_labels))
}

fn close(edit current: State) { edit_bake(edit current, bake => bake.close(no_labels)) }

test "only staff can set someone else's name" {
  expect is_allowed("ann", current => current.names.put("ann", "Ann"))
  expect not is_allowed("bo", current => current.names.put("ann", "Ann"))
  expect is_allowed("bo", Role.staff.rank(), current => current.names.put("ann", "Ann"))
}

test "nobody sets the nevers that another's order starts with" {
  expect is_allowed("ann", current => current.remembered_nevers.put("ann", []))
  expect not is_allowed("bo", each(0, staff), current => current.remembered_nevers.put("ann", []))
}

test "nobody sets the allergens that another's order starts with" {
  expect is_allowed("ann", current => current.remembered_avoids.put("ann", []))
  expect not is_allowed("bo", each(0, staff), current => current.remembered_avoids.put("ann", []))
}

test "only staff change flavors, and none is renamed or removed" {
  expect is_allowed("sam", staff, current => current.flavors.put("Maple", plain_ring))
  expect not is_allowed("ann", current => current.flavors.put("Maple", plain_ring))
  expect not is_allowed("sam", staff, current => current.flavors.remove("Glazed"))
}

test "only an admin changes the shop's settings" {
  expect is_allowed("al", Role.admin.rank(), current => { current.shop.name = "Holes" })
  expect not is_allowed("sam", Role.staff.rank(), current => { current.shop.name = "Holes" })
}

test "a customer changes only their own boxes, while orders are open" {
  expect is_allowed("ann", withdraw) and not is_allowed("bo", withdraw)
  expect not is_allowed("ann", now: morning + 10h, withdraw)
  expect is_allowed("sam", staff, close) and not is_allowed(each("ann", ""), close)
  expect is_allowed("", now: morning + 10h, close)
  expect not is_allowed("ann", now: morning + 10h, close)
  more = bake_of([("Glazed", 99)])
  expect not is_allowed(
    "ann",
    it => edit_bake(edit it, bake => bake.set_counts(more.counts, no_labels)),
  )
  expect not is_allowed("ann", it => it.bakes.put(wednesday, more))

  // This leaves the count as it was, and changes only what the next day starts from.
  expect not is_allowed("ann", it => edit_bake(edit it, bake => {
    bake.set_counts(more.counts, no_labels)
    bake.take_off("Glazed", 69)
  }))
}

test "only its customer says what a box asks for, before the cutoff" {
  expect is_allowed("ann", insist) and not is_allowed("sam", staff, insist)
  expect not is_allowed("ann", staff, now: morning + 10h, insist)
}

test "only its customer says which allergens a box avoids" {
  expect is_allowed("ann", avoid_egg) and not is_allowed("sam", staff, avoid_egg)
}

test "only its customer lets a new flavor into a box" {
  expect is_allowed("ann", let_walnut_in) and not is_allowed("sam", staff, let_walnut_in)
}

test "a ticket stays with the customer who ordered" {
  expect is_allowed("sam", staff, it => give_ticket(edit it, 1, "ann", note: "Canceled"))
  expect not is_allowed("bo", it => give_ticket(edit it, 1, "ann", note: "Canceled"))
  expect not is_allowed("sam", staff, it => give_ticket(edit it, 1, "sam"))
  expect not is_allowed("bo", it => give_ticket(edit it, 2, "ann"))
}

test "every box has a ticket, and every ticket has a day" {
  expect not is_allowed("ann", it => it.tickets.remove((tuesday, 1)))
  expect not is_allowed("sam", staff, it => it.bakes.remove(tuesday))
}

test "a box only goes if its customer withdraws it, or staff say why" {
  expect is_allowed("sam", staff, box: each(:ordered, :filled, :confirmed), cancel)
  expect not is_allowed("sam", staff, drop_box) and not is_allowed("ann", cancel)
  expect not is_allowed("sam", staff, it => replace_day(edit it, 1))

  // Staff who have ordered a box can't withdraw it after the cutoff either.
  expect is_allowed("ann", staff, withdraw)
    and not is_allowed("ann", staff, now: morning + 10h, withdraw)
  expect not is_allowed("sam", staff, box: :collected, it => {
    replace_day(edit it, 1)
    give_reason(edit it, "The oven broke.")
  })
}

test "the reason for a canceled box is never changed or removed" {
  expect not is_allowed("sam", staff, box: :canceled, it => give_reason(edit it, "You asked."))
  expect not is_allowed("ann", box: :canceled, it => it.tickets.remove((tuesday, 1)))
}

test "a ticket has a box unless it was canceled, and its number isn't given out again" {
  expect not is_allowed("sam", staff, it => give_reason(edit it, "The oven broke."))
  expect not is_allowed("ann", it => give_ticket(edit it, 2, "ann"))
  expect is_allowed("sam", staff, box: :canceled, it => replace_day(edit it, 2))
  expect not is_allowed("sam", staff, box: :canceled, it => replace_day(edit it, 0))
}

test "a box is packed once it's confirmed, and then doesn't change" {
  expect is_allowed(
    "sam",
    staff,
    box: :confirmed,
    it => edit_bake(edit it, bake => bake.set_progress(1, :packed, no_labels)),
  )
  expect not is_allowed("sam", staff, box: :filled, it => edit_bake(edit it, bake => {
    bake.confirm(no_labels)
    bake.set_progress(1, :packed, no_labels)
  }))

  var all_jam = bake_of([("Jam", 30)])
  _ = place_box(edit all_jam, six())
  all_jam.close(no_labels)
  expect is_allowed("sam", staff, box: :filled, it => it.bakes.put(tuesday, all_jam))
  expect not is_allowed(
    "sam",
    staff,
    box: each(:confirmed, :collected),
    it => it.bakes.put(tuesday, all_jam),
  )
}

// ## Allergens

fn label(edit current: State, flavor: Str, contains: List<Allergen>) {
  current.flavors.put(flavor, SavedFlavor { ..plain_ring, contains })
}

// A day that's given these doesn't know of any correction.
fn old_labels() -> Labels {
  Map.of(["Glazed", "Jam"], name => (Text(name), List<Allergen>()))
}

// Whether Ann, who is staff, may make this edit. Her box avoids egg, and has been through
// `earlier`. Jam was then labeled with `in_jam`.
fn may_with_jam(
  in_jam: List<Allergen>,
  earlier: fn(edit Bake) fails calls.CallError,
  change: fn(edit Bake) fails calls.CallError,
) -> Bool {
  var before = State {}
  before.bakes.insert(tuesday, bake_of([("Glazed", 30), ("Jam", 30)]))
  place(edit before, "ann")
  avoid_egg(edit before)
  edit_bake(edit before, earlier)
  label(edit before, "Glazed", [])
  label(edit before, "Jam", in_jam)
  is_allowed_from(before, "ann", staff, morning, it => edit_bake(edit it, change))
}

fn ask_for_jam(edit bake: Bake, avoids: List<Allergen>) {
  bake.change(1, six(["Jam"], avoids: avoids), morning, [], old_labels())
}

fn take_as_far_as(edit bake: Bake, progress: Progress) {
  bake.close(old_labels())
  bake.confirm(old_labels())
  bake.set_progress(1, progress, old_labels())
}

test "no flavor is put in a box that it clashes with" {
  (in_jam, is_safe) = each(([Allergen.milk], true), ([Allergen.egg], false))
  expect may_with_jam(in_jam, _ => {}, it => ask_for_jam(edit it, [:egg])) == is_safe
  expect may_with_jam(in_jam, it => ask_for_jam(edit it, []), it => ask_for_jam(edit it, [:egg]))
    == is_safe
  expect may_with_jam(in_jam, _ => {}, it => it.close(old_labels())) == is_safe
  expect may_with_jam(
    in_jam,
    it => it.close(old_labels()),
    it => it.swap(1, "Glazed", "Jam", old_labels()),
  ) == is_safe
  expect may_with_jam(
    in_jam,
    it => it.close(old_labels()),
    it => it.swap(1, "Jam", "Glazed", old_labels()),
  )
}

test "no box is packed or handed over with a clash in it" {
  (from, to) =
    each((Progress.waiting, Progress.packed), (:waiting, :collected), (:packed, :collected))
  (in_jam, is_safe) = each(([Allergen.milk], true), ([Allergen.egg], false))
  expect may_with_jam(
    in_jam,
    it => take_as_far_as(edit it, from),
    it => it.set_progress(1, to, old_labels()),
  ) == is_safe
  expect may_with_jam(
    in_jam,
    it => take_as_far_as(edit it, to),
    it => it.set_progress(1, from, old_labels()),
  )
}

test "changing a label changes no day" {
  expect is_allowed("sam", staff, it => label(edit it, "Glazed", [:egg]))
  expect not is_allowed("sam", staff, it => {
    label(edit it, "Glazed", [:egg])
    close(edit it)
  })
}
