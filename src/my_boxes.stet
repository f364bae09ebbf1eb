// A customer's list of their own boxes.
import time { Date }
import server/backend { Now, User }
import ../share/allergens { Clash, Labels }
import ../share/day { Stage }
import ../share/order_form { OrderForm }
import ../share/wishes { Progress }
import ./access
import ./shop_clock
import ./state { State, Ticket }

pub type Status = open | being_filled | filled | ready | on_hold | collected

pub data OwnBox {
  day: Date,
  number: Int,
  cutoff: Moment,
  status: Status,
  may_change: Bool,
  form: OrderForm,
  surprises: List<Text>?,  // none until staff have confirmed them
  kept_out: List<Text>,    // the flavors that saving it again would let in
  hold: List<Clash>,       // This leaves out any surprises that they can't see yet.
  warning: List<Clash>,    // what clashes in an upcoming box that has been handed over
}

pub data Canceled { day: Date, number: Int, reason: Text, is_past: Bool }

pub data OwnBoxes {
  upcoming: List<OwnBox> = [],
  past: List<OwnBox> = [],
  canceled: List<Canceled> = [],
}

const max_past_boxes = 12

// Gives the upcoming boxes from the soonest, and the past ones from the latest.
export query list(user: User, db: State, now: Now) -> OwnBoxes {
  claim if db.is_valid() { never fails }
  claim if succeeds { may_show(db, user, result) }
  claim if succeeds { warns_of_clashes(db, shop_clock.today(db.shop, now), result) }
  claim if succeeds {
    leaves_none_out(db, user, shop_clock.today(db.shop, now), result)
  }

  today = shop_clock.today(db.shop, now)
  labels = db.labels()
  keys = access.own_boxes(db, user).reversed()
  var boxes = OwnBoxes {}, past_count = 0
  for done, (day, number) in keys {
    invariant past_count == boxes.past.size + boxes.canceled.count(box => box.day < today)
    invariant every key in keys[..done] { accounts_for(boxes, key, today) }
    invariant may_show(db, user, boxes)
    invariant warns_of_clashes(db, today, boxes)

    is_past = day < today
    if is_past {
      if past_count == max_past_boxes { continue }
      past_count += 1
    }

    ticket = access.own_ticket(db, user, day, number)
    prove if db.is_valid() and ticket.canceled_because is none {
      db.bakes.row(day)?.orders.has(number) == true
    }

    if ticket.canceled_because is some(reason) {
      boxes.canceled.insert(0, Canceled { day, number, reason, is_past })
    } else if is_past {
      boxes.past.push(OwnBox { ..own_box(db, day, number, ticket, now, labels), warning: [] })
    } else {
      boxes.upcoming.insert(0, own_box(db, day, number, ticket, now, labels))
    }
  }

  boxes
}

// Each of their boxes is there, canceled or not, unless it's past and twelve such are shown.
spec fn leaves_none_out(db: State, user: User, today: Date, boxes: OwnBoxes) -> Bool {
  every key: (Date, Int) {
    if db.tickets.row(key)?.owner == user.id { accounts_for(boxes, key, today) }
  }
}

spec fn accounts_for(boxes: OwnBoxes, key: (Date, Int), today: Date) -> Bool {
  boxes.upcoming.any(box => (box.day, box.number) == key)
    or boxes.past.any(box => (box.day, box.number) == key)
    or boxes.canceled.any(box => (box.day, box.number) == key)
    or (key.0 < today and boxes.past.size + boxes.canceled.count(box => box.day < today) == 12)
}

// The boxes are all their own, and have surprises only once those are confirmed or packed. A hold
// goes by just the doughnuts that are shown.
spec fn may_show(db: State, user: User, boxes: OwnBoxes) -> Bool {
  every box in boxes.canceled { db.tickets.row((box.day, box.number))?.owner == user.id }
    and every box in boxes.upcoming { may_show_box(db, user, box) }
    and every box in boxes.past { may_show_box(db, user, box) }
}

spec fn may_show_box(db: State, user: User, box: OwnBox) -> Bool {
  bake = db.bakes.row(box.day) else return false
  order = bake.orders.get(box.number) else return false
  is_settled = bake.stage is :confirmed or order.progress is not :waiting
  db.tickets.row((box.day, box.number))?.owner == user.id
    and box.form.wishes == order.wishes
    and box.surprises == if is_settled { some(order.surprises) } else { none }
    and (box.status is :on_hold) == not box.hold.is_empty()
    and every flavor: Text {
      box.hold.any(clash => clash.flavor == flavor)
        == (order.progress is not :collected
          and (order.wishes.must_haves.has(flavor) or (is_settled and order.surprises.has(flavor)))
          and order.wishes.clashes(flavor, db.labels()))
    }
}

// A box that's been handed over shows as picked up, and warns of each clash until its day is over.
spec fn warns_of_clashes(db: State, today: Date, boxes: OwnBoxes) -> Bool {
  every box in boxes.upcoming { box.day >= today and has_true_warning(db, box) }
    and every box in boxes.past { box.day < today and box.warning.is_empty() }
}

spec fn has_true_warning(db: State, box: OwnBox) -> Bool {
  order = db.bakes.row(box.day)?.orders.get(box.number) else return false
  (box.status is :collected) == (order.progress is :collected) and every flavor: Text {
    box.warning.any(clash => clash.flavor == flavor)
      == (order.progress is :collected
        and (order.wishes.must_haves.has(flavor) or order.surprises.has(flavor))
        and order.wishes.clashes(flavor, db.labels()))
  }
}

fn own_box(
  db: State,
  day: Date,
  number: Int,
  ticket: Ticket,
  now: Moment,
  labels: Labels,
) -> OwnBox {
  claim succeeds == (db.bakes.row(day)?.orders.has(number) == true)

  bake = db.bake(day)
  order = bake.order(number)
  status = status_of(order.progress, bake.stage, bake.is_open(now))
  surprises = if status is :open | :being_filled { none } else { some(order.surprises) }
  hold = order.hold(surprises else [], labels)
  OwnBox {
    day,
    number,
    cutoff: bake.cutoff,
    status: if hold.is_empty() { status } else { :on_hold },
    may_change: status is :open,
    form: OrderForm { wishes: order.wishes, name: ticket.name, note: ticket.note },
    surprises,
    kept_out: if status is :open { bake.kept_out(order, labels) } else { [] },
    hold,
    warning: order.warning(labels),
  }
}

table status_of(progress: Progress, stage: Stage, is_open: Bool) -> Status {
  :collected | _          | _     => :collected
  :packed    | _          | _     => :ready
  :waiting   | :confirmed | _     => :filled
  :waiting   | _          | true  => :open
  :waiting   | _          | false => :being_filled
}
