// What customers do with their own boxes.
import calls { Edit, Seen }
import time { Date }
import server/backend { Tx, User }
import ../share/allergens { Allergen, Labels, in_order }
import ../share/order_form { OrderForm }
import ../share/wishes { Wishes, count_of }
import ./access
import ./account
import ./bake { was_offered }
import ./state { State, new_ticket }

// A new order starts with the customer's name, and their remembered nevers and allergens.
export query blank_form(user: User, db: State) -> OrderForm {
  OrderForm { wishes: access.remembered(db, user), name: account.name_of(db, user.id) }
}

// Returns the box's number. If the form says what was unticked, the box gains the customer's other
// remembered nevers and allergens. Otherwise it's placed just as it's written.
export mutation place(user: User, edit db: State, edit tx: Tx, day: Date, form: OrderForm) -> Int {
  claim if succeeds {
    has_saved(db, day, result, with_remembered(old db, user, form))
  }

  claim if succeeds { has_saved_offer(db, day, result) }

  claim if succeeds and db.bakes.row(day)?.orders.get(result) is some(order) {
    if form.taken_off is none {
      means_the_same(order.wishes, form.wishes)
    } else {
      loses_nothing(order.wishes, form, access.remembered(old db, user), (old db).labels())
    }
  }

  access.check_may_order(db, user, day)
  var bake = db.bake(day)
  wishes = tidied(db, with_remembered(db, user, form))
  number = bake.place(wishes, tx.now, db.unretired(), db.labels())
  db.bakes.put(day, bake)
  db.tickets.insert((day, number), new_ticket(user.id, form.name, form.note))
  db.remembered_nevers.put(user.id, wishes.nevers)
  db.remembered_avoids.put(user.id, wishes.avoids)
  number
}

export query saved_form(user: User, db: State, day: Date, number: Int) -> OrderForm {
  own_form(user, db, day, number)
}

export mutation change(
  user: User,
  edit db: State,
  edit tx: Tx,
  day: Date,
  number: Int,
  form: Edit<OrderForm>,
) -> OrderForm {
  claim if succeeds {
    has_saved(db, day, number, form.over(own_form(user, old db, day, number)).wishes)
  }

  claim if succeeds { has_saved_offer(db, day, number) }

  was = own_form(user, db, day, number)
  edited = form.over(was)
  var bake = db.bake(day)
  wishes = tidied(db, edited.wishes)
  bake.change(number, wishes, tx.now, db.unretired(), db.labels())
  db.bakes.put(day, bake)
  db.tickets.put((day, number), new_ticket(user.id, edited.name, edited.note))
  if wishes.nevers != was.wishes.nevers { db.remembered_nevers.put(user.id, wishes.nevers) }
  if wishes.avoids != was.wishes.avoids { db.remembered_avoids.put(user.id, wishes.avoids) }
  own_form(user, db, day, number)
}

export mutation withdraw(
  user: User,
  edit db: State,
  edit tx: Tx,
  day: Date,
  number: Int,
  seen: Seen<OrderForm>,
) {
  claim if succeeds { db.bakes.row(day)?.orders.has(number) == false }

  seen.check_unchanged(own_form(user, db, day, number))
  var bake = db.bake(day)
  bake.withdraw(number, tx.now)
  db.bakes.put(day, bake)
  db.tickets.remove((day, number))
}

spec fn has_saved(db: State, day: Date, number: Int, asked: Wishes) -> Bool {
  db.bakes.row(day)?.orders.get(number) is some(order) and means_the_same(order.wishes, asked)
}

// The box has each never and allergen that's in the form, and each remembered one that wasn't
// unticked. A must-have only goes if the box rules it out.
spec fn loses_nothing(box: Wishes, form: OrderForm, remembered: Wishes, labels: Labels) -> Bool {
  box.size == form.wishes.size
    and every flavor: Text {
      box.nevers.has(flavor)
        == (form.wishes.nevers.has(flavor)
          or (remembered.nevers.has(flavor) and form.taken_off?.nevers.has(flavor) == false))
    }
    and every allergen: Allergen {
      box.avoids.has(allergen)
        == (form.wishes.avoids.has(allergen)
          or (remembered.avoids.has(allergen) and form.taken_off?.avoids.has(allergen) == false))
    }
    and every flavor: Text {
      count_of(box.must_haves, flavor) == count_of(form.wishes.must_haves, flavor)
        or box.rules_out(flavor, labels)
    }
}

// The box counts as offered just the flavors that are on its day's menu now, or aren't retired.
spec fn has_saved_offer(db: State, day: Date, number: Int) -> Bool {
  db.bakes.row(day) is some(bake)
    and bake.orders.get(number) is some(order)
    and every flavor: Text {
      was_offered(bake.offers, order.offer, flavor)
        == (bake.counts.has(flavor) or db.flavors.row(flavor)?.is_retired == false)
    }
}

spec fn means_the_same(wishes: Wishes, asked: Wishes) -> Bool {
  wishes.size == asked.size
    and is_permutation(wishes.must_haves, asked.must_haves)
    and every flavor: Text { wishes.nevers.has(flavor) == asked.nevers.has(flavor) }
    and every allergen: Allergen { wishes.avoids.has(allergen) == asked.avoids.has(allergen) }
}

fn with_remembered(db: State, user: User, form: OrderForm) -> Wishes {
  unticked = form.taken_off else return form.wishes
  form.wishes.gaining(access.remembered(db, user), unticked, db.labels())
}

fn own_form(user: User, db: State, day: Date, number: Int) -> OrderForm {
  ticket = access.own_ticket(db, user, day, number)
  OrderForm { wishes: db.bake(day).order(number).wishes, name: ticket.name, note: ticket.note }
}

// A misspelled never would rule nothing out, so it's refused.
fn tidied(db: State, wishes: Wishes) -> Wishes {
  claim if succeeds { means_the_same(result, wishes) }

  if not (wishes.must_haves + wishes.nevers).all(flavor => db.flavors.has(flavor)) {
    fail calls.invalid("One of those flavors isn't ours. Choose them from the menu.")
  }

  nevers = db.flavors.all().keys().filter(flavor => wishes.nevers.has(flavor))
  Wishes {
    size: wishes.size,
    must_haves: wishes.must_haves.sorted(),
    nevers,
    avoids: in_order(wishes.avoids),
  }
}
