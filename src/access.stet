// Who may see and do what with an order. Exports get their tickets from here, and don't test the
// user themselves.
import calls
import time { Date }
import server/backend { Staff, User }
import server/private_rows
import ../share/wishes { Wishes }
import ./roles { Role }
import ./state { State, Ticket }

// This keeps one account from reserving a whole day's doughnuts.
const max_boxes_each = 6

// Someone else's box gets the same answer as one that doesn't exist.
pub fn own_ticket(db: State, user: User, day: Date, number: Int) -> Ticket {
  claim succeeds == (db.tickets.row((day, number))?.owner == user.id)

  if db.tickets.get((day, number)) is some(stored)
      and stored.read(private_rows.read_as(user.id)) is some(ticket) {
    return ticket
  }

  fail calls.not_found("You have no such box. It may have been canceled.")
}

// Returns a ticket's owner too. Only an export that's for staff has a `Staff` to pass.
pub fn any_ticket(db: State, _: Staff, day: Date, number: Int) -> (Text, Ticket) {
  stored = db.tickets.get((day, number)) else fail calls.not_found("That box has been canceled.")
  ticket = stored.read(private_rows.read_as(stored.owner)) else panic("its owner can read it")
  (stored.owner, ticket)
}

// Returns the day and the number of each of their boxes, from the earliest.
pub fn own_boxes(db: State, user: User) -> List<(Date, Int)> {
  claim every key: (Date, Int) { result.has(key) == (db.tickets.row(key)?.owner == user.id) }

  db.tickets.all_with_key(it => it.owner, user.id).keys()
}

// The nevers and allergens that their next order starts with. Staff have none, since their boxes
// are mostly for other people.
pub fn remembered(db: State, user: User) -> Wishes {
  if user.role >= Role.staff.rank() { return Wishes {} }
  Wishes { nevers: remembered_nevers(db, user), avoids: db.remembered_avoids.get(user.id) else [] }
}

fn remembered_nevers(db: State, user: User) -> List<Text> {
  if db.remembered_nevers.get(user.id) is some(nevers) { return nevers }

  // Data from an earlier release has only their boxes to go by.
  for (day, number) in own_boxes(db, user).reversed() {
    if db.bake(day).orders.get(number) is some(order) { return order.wishes.nevers }
  }

  []
}

// Staff have no limit, since they take orders over the phone.
pub fn check_may_order(db: State, user: User, day: Date) {
  if user.role >= Role.staff.rank() { return }
  orders = db.bake(day).orders
  if own_boxes(db, user).count(box => box.0 == day and orders.has(box.1)) >= max_boxes_each {
    fail calls.invalid(
      "You can order {max_boxes_each} boxes for one day. For more, ask at the shop."
    )
  }
}
