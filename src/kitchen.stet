// What staff see of each day.
import codec
import fields
import sha256
import time { Date }
import extra/data_table { Query, ServerPage }
import server/backend { Now, Staff }
import ../share/allergens { Allergen, Clash, Labels }
import ../share/day { Remedy, Stage }
import ../share/kitchen_box { KitchenBox }
import ./access
import ./account
import ./bake { Bake }
import ./order { Order }
import ./shop_clock
import ./state { State }

// `packed` includes the boxes that have been collected since.
pub data DaySummary {
  day: Date,
  cutoff: Moment,
  stage: Stage,
  doughnuts: Int,
  boxes: Int,
  spaces: Int,
  flagged: Int,
  held: Int,
  packed: Int,
  collected: Int,
}

pub DaySummary is fields.Fields

// Where a flavor's doughnuts are going.
pub data Tray {
  flavor: Text,
  baking: Int,
  must_haves: Int,
  surprises: Int,
  spare: Int,
  contains: List<Allergen>?,
}

pub Tray is fields.Fields

pub data DayDetails {
  summary: DaySummary,
  trays: List<Tray>,
  boxes: List<KitchenBox>,
  fingerprint: Text,
  remedy: Remedy?,
  may_remove: Bool,
  may_resume_orders: Bool,
}

pub data ClashingBox { day: Date, number: Int, name: Text, is_handed_over: Bool }

pub ClashingBox is fields.Fields

// Gives the latest days first.
export query calendar(_: Staff, db: State, query: Query) -> ServerPage<DaySummary> {
  page = query.page_of(db.bakes.all().reversed().keys())
  labels = db.labels()
  ServerPage {
    rows: page.rows.map(day => summarize(day, db.bake(day), labels)),
    total: page.total,
    query: page.query,
  }
}

export query day_details(staff: Staff, db: State, now: Now, day: Date) -> DayDetails {
  // The kitchen is sent a true list for each box, and no others.
  claim if succeeds {
    db.bakes.row(day) is some(bake)
      and result.boxes.map(box => box.number) == bake.orders.keys().sorted()
      and every box in result.boxes { is_true_list(box, bake, db.labels()) }
  }

  bake = db.bake(day)
  labels = db.labels()
  summary = summarize(day, bake, labels)
  DayDetails {
    summary,
    trays: bake.counts.map((flavor, count) => tray_of(bake, flavor, count, labels)),
    boxes: bake.orders.keys().sorted().map(number => box_of(staff, db, day, bake, number, labels)),
    fingerprint: fingerprint(bake),
    remedy: remedy_for(bake, labels),
    may_remove: db.tickets.count_under(day) == 0,
    may_resume_orders: bake.stage is :reviewing and now < bake.cutoff and summary.packed == 0,
  }
}

// Gives each box for today or later that holds this flavor and clashes with it, from the soonest.
export query clashing_boxes(staff: Staff, db: State, now: Now, flavor: Text) -> List<ClashingBox> {
  labels = db.labels()
  var boxes = List<ClashingBox>()
  for day in db.bakes.all().from(shop_clock.today(db.shop, now)).keys() {
    bake = db.bake(day)
    for number in bake.orders.keys().sorted() {
      order = bake.orders[number]
      if order.holds(flavor) == 0 or not order.wishes.clashes(flavor, labels) { continue }
      (_, ticket) = access.any_ticket(db, staff, day, number)
      is_handed_over = order.progress is :collected
      boxes.push(ClashingBox { day, number, name: ticket.name, is_handed_over })
    }
  }

  boxes
}

// Stands for what's in all the boxes, so that a page can say which fill it showed.
pub fn fingerprint(bake: Bake) -> Text {
  lines = bake.orders.map((number, order) => {
    "{number} {order.empty_spaces()} {(order.wishes.must_haves + order.surprises).join("\t")}"
  })

  codec.hex(sha256.sha256(lines.sorted().join("\n")))
}

pub fn remedy_for(bake: Bake, labels: Labels) -> Remedy? {
  if bake.stage is not :reviewing { return none }
  if bake.has_clash_to_clear(labels) { return Remedy.clear_clashes }
  if bake.empty_spaces() == 0 { return none }
  unpacked = bake.orders.values().filter(order => order.progress is :waiting)
  if unpacked.all(order => order.empty_spaces() == 0) { return Remedy.unpack }
  if could_fill_more(bake, unpacked, labels) { Remedy.fill_again } else { Remedy.bake_more }
}

// A short box wants each flavor that it accepts, and so does a box that could give up a wanted one.
// Following that is much quicker than making a fill, which matters in a query.
fn could_fill_more(bake: Bake, unpacked: [Order], labels: Labels) -> Bool {
  var wanted = Set<Text>()
  loop {
    known = wanted.size
    for order in unpacked {
      if order.empty_spaces() == 0 and not order.surprises.any(it => wanted.has(it)) { continue }
      for flavor, _ in bake.counts {
        if bake.accepts(order, flavor, labels) { wanted.add(flavor) }
      }
    }

    if wanted.size == known { return wanted.any(flavor => bake.spare(flavor) > 0) }
  }
}

fn tray_of(bake: Bake, flavor: Str, baking: Int, labels: Labels) -> Tray {
  (must_haves, spare) = (bake.reserved(flavor), bake.spare(flavor))
  surprises = baking - must_haves - spare
  Tray { flavor, baking, must_haves, surprises, spare, contains: labels.get(flavor) }
}

// Once orders have closed, each space is a must-have, a surprise or a flag.
pub spec fn is_true_list(box: KitchenBox, bake: Bake, labels: Labels) -> Bool {
  bake.orders.get(box.number) is some(order)
    and box.wishes == order.wishes
    and box.surprises == order.surprises
    and box.kept_out == bake.kept_out(order, labels)
    and every flavor: Text {
      box.hold.any(clash => clash.flavor == flavor)
        == (order.progress is not :collected
          and order.holds(flavor) > 0
          and order.wishes.clashes(flavor, labels))
    }
    and (bake.stage is :ordering
      or box.wishes.must_haves.size + box.surprises.size + box.flagged == box.wishes.size.spaces)
}

pub fn box_of(
  staff: Staff,
  db: State,
  day: Date,
  bake: Bake,
  number: Int,
  labels: Labels,
) -> KitchenBox {
  claim if succeeds {
    result.number == number and is_true_list(result, bake, labels)
  }

  order = bake.order(number)
  (owner, ticket) = access.any_ticket(db, staff, day, number)
  KitchenBox {
    number,
    name: ticket.name,
    note: ticket.note,
    ordered_by: account.name_of(db, owner),
    wishes: order.wishes,
    surprises: order.surprises,
    kept_out: bake.kept_out(order, labels),
    flagged: if bake.stage is :ordering { 0 } else { order.empty_spaces() },
    hold: order.hold(order.surprises, labels),
    progress: order.progress,
  }
}

fn summarize(day: Date, bake: Bake, labels: Labels) -> DaySummary {
  DaySummary {
    day,
    cutoff: bake.cutoff,
    stage: bake.stage,
    doughnuts: bake.total_doughnuts(),
    boxes: bake.orders.size,
    spaces: bake.total_spaces(),
    flagged: if bake.stage is :ordering { 0 } else { bake.empty_spaces() },
    held: bake.orders.count((_, order) => order.is_held(labels)),
    packed: bake.orders.count((_, order) => order.progress is not :waiting),
    collected: bake.orders.count((_, order) => order.progress is :collected),
  }
}
