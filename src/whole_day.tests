// Plays drawn days from the first order to the last pickup, beside the model in plain_day.tests.
import calls { Edit, Seen }
import sim
import server/scenarios { TestClient, anonymous, kill, start, wait }
import ../share/allergens { Allergen, Clash }
import ../share/day { Batch, Count, LocalCutoff, Plan }
import ../share/flavor { Flavor }
import ../share/kitchen_box { KitchenBox }
import ../share/order_form { OrderForm }
import ./account { joined }
import ./bake { Bake }
import ./helpers {
  cancel_box, close_now, confirm_fill, details, edit_plan, marking, open_shop, ordering, set_label,
  set_retired, suggested, swapping, taking, tuesday,
}
import ./kitchen
import ./main { play }
import ./plain_day { PlainBox, PlainDay, Step, drawn_day, flavor_names }
import ./flavors
import ./menu
import ./my_boxes
import ./orders
import ./review

type StepCount = Int where 20 <= it <= 100

fn take_step(edit bake: Bake, edit now: Moment, step: Step, plain: PlainDay) {
  PlainDay { unretired, labels, .. } = plain
  match step {
    :place(wishes) => _ = bake.place(wishes, now, unretired, labels)
    :change(number, wishes) => bake.change(number, wishes, now, unretired, labels)
    :withdraw(number) => bake.withdraw(number, now)
    :introduce(_) | :retire(_) | :relabel(_, _) => {}
    :set_counts(counts) => bake.set_counts(counts, labels)
    :take_off(flavor, gone) => bake.take_off(flavor, gone)
    :close_early => bake.close(labels)
    :pass_cutoff => {
      now = bake.cutoff
      bake.close(labels)
    }
    :postpone => bake.set_cutoff(bake.cutoff + 1m, now)
    :resume_orders => bake.set_cutoff(bake.cutoff, now)
    :refill => bake.refill(labels)
    :swap(number, given, taken) => bake.swap(number, given, taken, labels)
    :confirm => bake.confirm(labels)
    :reopen => bake.reopen()
    :set_progress(number, progress) => bake.set_progress(number, progress, labels)
    :cancel(number) => bake.cancel(number, labels)
  }
}

fn boxes_in(bake: Bake) -> List<PlainBox> {
  boxes = bake.orders.map((number, order) => PlainBox {
    number,
    wishes: order.wishes,
    surprises: order.surprises.sorted(),
    progress: order.progress,
  })

  boxes.sorted_by(box => box.number)
}

test "a day agrees with the plain one after every step" (step_count: StepCount) {
  set_time_limit(2m)
  var plain = drawn_day(), now = Moment.epoch()
  var bake = Bake(now + 1h, plain.counts)
  for _ in 0..step_count {
    step = plain.drawn_step()
    var is_accepted = true
    take_step(edit bake, edit now, step, plain) catch _ { is_accepted = false }
    next = plain.after(step, boxes_in(bake))
    expect is_accepted == (next is not none)

    if next is some(day) { plain = day }
    expect (bake.stage, bake.counts, boxes_in(bake)) == (plain.stage, plain.counts, plain.boxes)
    expect flavor_names.map(it => bake.spare(it)) == flavor_names.map(it => plain.spare(it))
    expect flavor_names.all(it => bake.given_count(it) == (plain.given.get(it) else 0))
    expect kitchen.remedy_for(bake, plain.labels) == plain.remedy()
    expect plain.boxes.map(box => bake.order(box.number).is_held(plain.labels))
      == plain.boxes.map(box => plain.hold(box).size > 0)
    if bake.stage is not :ordering {
      expect plain.boxes.map(box => bake.order(box.number).empty_spaces()) == plain.flags()
      expect bake.empty_spaces() == plain.flags().sum()
    }
  }
}

// ## Through the server

// Ann orders the odd boxes, and Bo the even ones.
data People { staff: TestClient, customers: List<TestClient> }

fn People.owner(self, number: Int) -> read TestClient { @customers[number % 2] }

fn People.list_flavor(self, name: Str, is_retired: Bool) {
  if @staff.send(Server.flavors.list()).any(flavor => flavor.name == name) {
    set_retired(@staff, name, is_retired)
  } else if not is_retired {
    @staff.send(Server.flavors.add(Flavor { name }))
  }
}

fn People.send_step(self, step: Step, next_number: Int) {
  day = details(@staff)
  fill = Seen.of(day.fingerprint)
  match step {
    :place(wishes) => _ = @owner(next_number).send(ordering("Me", wishes))
    :change(number, wishes) => {
      was = @owner(number).send(Server.orders.saved_form(tuesday, number))
      change = Edit.of(was, OrderForm { ..was, wishes })
      _ = @owner(number).send(Server.orders.change(tuesday, number, change))
    }
    :withdraw(number) => {
      was = @owner(number).send(Server.orders.saved_form(tuesday, number))
      @owner(number).send(Server.orders.withdraw(tuesday, number, Seen.of(was)))
    }
    :introduce(flavor) => @list_flavor(flavor, false)
    :retire(flavor) => @list_flavor(flavor, true)
    :relabel(flavor, label) => set_label(@staff, flavor, label)
    :set_counts(counts) => edit_plan(@staff, plan => {
      plan.batches = counts.map((flavor, count) => Batch { flavor, count })
    })
    :take_off(flavor, gone) => @staff.send(taking(gone, flavor))
    :close_early => close_now(@staff)
    :pass_cutoff => wait(max(0s, day.summary.cutoff - Clock.now()) + 5s)
    :postpone => edit_plan(@staff, plan => { plan.cutoff.time.minute += 1 })
    :resume_orders => @staff.send(Server.review.resume_orders(tuesday, fill))
    :refill => @staff.send(Server.review.refill(tuesday, fill))
    :swap(number, given, taken) => @staff.send(swapping(@staff, number, given, taken))
    :confirm => confirm_fill(@staff)
    :reopen => @staff.send(Server.review.reopen(tuesday, fill))
    :set_progress(number, progress) => @staff.send(marking(@staff, number, progress))
    :cancel(number) => cancel_box(@staff, tuesday, number, "No {number}")
  }
}

fn causes(hold: [Clash]) -> List<(Text, List<Allergen>)> {
  hold.map(clash => (clash.flavor, clash.allergens))
}

fn People.check_kitchen(self, plain: PlainDay) {
  day = details(@staff)
  expect day.summary.stage == plain.stage and day.boxes.map(plain_box) == plain.boxes
  expect day.boxes.map(box => box.flagged) == plain.flags()
  expect day.boxes.map(box => box.kept_out) == plain.boxes.map(box => plain.kept_out(box))
  expect day.summary.flagged == plain.flags().sum()
  expect day.boxes.map(box => causes(box.hold))
    == plain.boxes.map(box => plain.causes(box, box.doughnuts()))
  expect day.summary.held == plain.boxes.count(box => plain.hold(box).size > 0)
  expect day.remedy == plain.remedy()
  expect day.trays.map(tray => (tray.flavor, tray.baking, tray.must_haves, tray.spare))
    == plain.counts.map((it, count) => (it, Int(count), plain.reserved(it), plain.spare(it)))
}

fn People.check_clashing_boxes(self, plain: PlainDay, flavor: Text) {
  expected = plain.boxes.filter(box => plain.clashing(box.doughnuts(), box).has(flavor))
  expect @staff.send(Server.kitchen.clashing_boxes(flavor))
      .map(it => (it.number, it.is_handed_over))
    == expected.map(box => (box.number, box.progress is :collected))
}

fn check_menu(plain: PlainDay) {
  shown = anonymous().send(Server.menu.for_day(tuesday))
  expect shown.is_open == (plain.stage is :ordering) and shown.room == max(0, plain.room())
  expect shown.items.map(item => (Text(item.flavor.name), item.left))
    == plain.counts.map((flavor, count) => (flavor, count - plain.reserved(flavor)))
}

fn People.check_own_boxes(self, plain: PlainDay, canceled: [Int]) {
  for parity, customer in @customers {
    (own, shown) =
      (plain.boxes.filter(box => box.number % 2 == parity), customer.send(Server.my_boxes.list()))
    expect shown.upcoming.map(it => (it.number, it.form.wishes))
      == own.map(it => (it.number, it.wishes))
    expect shown.upcoming.map(box => box.surprises?.sorted()) == own.map(box => {
      if plain.stage is :confirmed or box.progress is not :waiting {
        some(box.surprises)
      } else {
        none
      }
    })

    expect shown.upcoming.map(box => box.kept_out)
      == own.map(box => if plain.stage is :ordering { plain.kept_out(box) } else { [] })
    for turn, box in shown.upcoming {
      visible = plain.causes(own[turn], box.form.wishes.must_haves + (box.surprises else []))
      expect causes(box.hold) == visible and (box.status is :on_hold) == (visible.size > 0)
      expect causes(box.warning) == plain.warning(own[turn])
      expect box.may_change == (plain.stage is :ordering)
    }

    expect shown.canceled.map(it => (it.number, it.reason))
      == canceled.filter(it => it % 2 == parity).sorted().map(it => (it, "No {it}"))
  }
}

fn is_seventh_box(plain: PlainDay, step: Step) -> Bool {
  step is :place(_) and plain.boxes.count(it => it.number % 2 == (plain.orders_taken + 1) % 2) == 6
}

fn has_unknown_never(step: Step, known: [Flavor]) -> Bool {
  match step {
    :place(wishes) | :change(_, wishes) =>
      wishes.nevers.any(name => known.all(it => it.name != name))
    else => false
  }
}

fn plain_box(box: KitchenBox) -> PlainBox {
  KitchenBox { number, wishes, surprises, progress, .. } = box
  PlainBox { number, wishes, surprises: surprises.sorted(), progress }
}

test "the kitchen, the menu and My boxes agree with the plain day after every step" (
  step_count: StepCount,
) with scenarios {
  set_time_limit(5m)
  play(() => {
    people = People { staff: open_shop(), customers: [joined("bo"), joined("ann")] }
    var plain = drawn_day(), canceled = List<Int>()
    for flavor in flavor_names { people.list_flavor(flavor, not plain.unretired.has(flavor)) }
    for flavor, label in plain.labels { set_label(people.staff, flavor, label) }
    people.send_step(:set_counts(plain.counts), 1)
    for _ in 0..step_count {
      step = plain.drawn_step()
      var is_accepted = true
      people.send_step(step, plain.orders_taken + 1) catch e {
        expect e.kind is :invalid | :not_found
        is_accepted = false
      }

      if Sim.below(40) == 0 {
        kill()
        start([])
      }

      shown = details(people.staff).boxes.map(plain_box)
      known = people.staff.send(Server.flavors.list())
      is_turned_away = is_seventh_box(plain, step)
        or has_unknown_never(step, known)
        or (step is :set_counts(counts) and counts.is_empty())
      next = if is_turned_away { none } else { plain.after(step, shown) }
      expect is_accepted == (next is not none)

      if next is some(day) { plain = day }
      if is_accepted and step is :cancel(number) { canceled.push(number) }
      if step is :relabel(flavor, _) { people.check_clashing_boxes(plain, flavor) }
      people.check_kitchen(plain)
      people.check_own_boxes(plain, canceled)
      check_menu(plain)
      expect suggested(people.staff) == plain.suggestion()
    }
  })
}
