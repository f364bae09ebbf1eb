import calls { Edit, Seen }
import server/access_test { Customer }
import server/scenarios { TestClient, anonymous }
import server/two_worlds
import ../share/allergens { Allergen }
import ../share/order_form { OrderForm }
import ../share/wishes { Unticked, Wishes }
import ./account { joined, signed_in }
import ./days { NewDay }
import ./helpers {
  close_now, glazed, jam, labeled_shop, lemon, maple, marking, open_shop, ordering, plan_with,
  seen_box, set_counts, set_label, six, swapping, tuesday, two_orders,
}
import ./main { play }
import ./people { invited }
import ./orders
import ./packing
import ./reset

// This fails if a user can see or change what's another's, or use what's only for staff. It finds
// each export by itself. What the app is meant to share is listed here.
test "each route keeps users apart" with scenarios {
  set_time_limit(5m)
  access_test.run(play_with_menu, set_up_users, [
    :shared("/_calls/account/join"),
    :shared("/_calls/reset/*"),
    :shared("/_calls/flavors/list"),
    :shared("/_calls/menu/*"),
    :shared("/_calls/shop/details"),
    :shared_table("bakes"),  // Every order for a day changes that day's row.
  ])
}

// The test above lets a `:shared` route send anything. This one plays a scene twice, changing only
// a secret, and fails if any route then sends an outsider something different.
test "only staff can tell what a member's email address is" with scenarios {
  set_time_limit(5m)
  two_worlds.run(play, worlds => {
    (admin, (bo, _)) = (signed_in("admin"), invited("bo"))
    _ = worlds.secretly_either(
      owner: admin,
      outsiders: [bo, anonymous()],
      () => admin.post_call(Server.people.invite("Ann", "ann@example.com", :customer)),
      () => admin.post_call(Server.people.invite("Ann", "amy@example.com", :customer)),
    )
    try_other_calls([bo, anonymous()])
  })
}

test "nobody else can tell a customer's name, nevers or allergens, before or after the fill"
    with scenarios {
  set_time_limit(5m)
  is_filled = each(false, true)
  two_worlds.run(play, worlds => {
    (admin, ann, bo) = (open_shop(), joined("ann"), joined("bo"))
    _ = worlds.secretly_either(
      owner: ann,
      outsiders: [bo, anonymous()],
      () => ann.post_call(ordering("Ann", six(nevers: [glazed], avoids: [:egg]))),
      () => ann.post_call(ordering("Amy", six())),
    )
    if is_filled { close_now(admin) }
    worlds.also_get(["2027-03-02", "1"])
    try_other_calls([bo, anonymous()])
  })
}

test "no customer can tell what's in a fill that isn't confirmed" with scenarios {
  set_time_limit(5m)
  two_worlds.run(play, worlds => {
    (admin, ann, bo) = two_orders()
    close_now(admin)
    packing_it = marking(admin, 1, :packed)
    (one, other) = (swapping(admin, 1, jam, glazed), swapping(admin, 1, glazed, jam))
    _ = worlds.secretly_either(
      owner: admin,
      outsiders: [ann, bo],
      () => admin.post_call(one),
      () => admin.post_call(other),
    )
    worlds.also_get(["2027-03-02", "1"])
    try_other_calls([ann, bo])
    for outsider in [ann, bo] {
      expect outsider.send(packing_it) fails e and e.kind is :forbidden
    }
  })
}

test "no customer can tell whether a surprise that isn't confirmed clashes" with scenarios {
  set_time_limit(5m)
  two_worlds.run(play, worlds => {
    (admin, ann) = labeled_shop([(glazed, 24), (lemon, 1), (maple, 12)])
    _ = ann.send(ordering("Ann", six(avoids: [:egg])))
    close_now(admin)
    (one, other) = (swapping(admin, 1, lemon, glazed), swapping(admin, 1, maple, glazed))
    _ = worlds.secretly_either(
      owner: admin,
      outsiders: [ann],
      () => admin.post_call(one),
      () => admin.post_call(other),
    )
    set_label(admin, lemon, some([:egg]))
    worlds.also_get(["2027-03-02", "1"])
    try_other_calls([ann])
  })
}

test "nobody else can tell why a box was canceled" with scenarios {
  set_time_limit(5m)
  two_worlds.run(play, worlds => {
    (admin, ann, bo) = two_orders()
    box = seen_box(admin, 1)
    _ = worlds.secretly_either(
      owner: ann,
      outsiders: [bo, anonymous()],
      () => admin.post_call(Server.packing.cancel(tuesday, box, "You phoned.")),
      () => admin.post_call(Server.packing.cancel(tuesday, box, "You owe us for last week.")),
    )
    worlds.also_get(["2027-03-02", "1"])
    try_other_calls([bo, anonymous()])
  })
}

// two_worlds can't make up these calls by itself.
fn try_other_calls(outsiders: [TestClient]) {
  _ = invited("dee")  // This sets a password by a real link.
  posting = Server.days.post(NewDay { day: tuesday, plan: plan_with([(glazed, 12)]) })
  for outsider in outsiders {
    expect outsider.send(posting) fails e and e.kind is :forbidden | :signed_out
    expect outsider.send(Server.reset.set_password("a-guess", "a-password")) fails _
  }
}

// List what a lower role may use after `except`, so that a route that's added later is refused too.
const only_for_admins = """
  /_calls/people/* except /_calls/people/list /_calls/people/invite /_calls/people/withdraw
  /_calls/people/set_disabled
  """

fn play_with_menu(scene: fn()) {
  play(() => {
    admin = open_shop()
    set_counts(admin, [(glazed, 900)])
    set_label(admin, glazed, some([]))  // so that an order can avoid any allergen
    scene()
  })
}

// This is called for each of two users, on one server. If the test can't make an export work, it
// prints a line to add here, and a release waits for that.
fn set_up_users(name: Str) -> Customer {
  (user, signed_out, admin) = (joined(name), joined("old-{name}"), signed_in("admin"))
  expect signed_out.post("/_calls/sign_out", "").status() == 204
  ((clerk, _), (leaver, leaver_id)) =
    (invited("clerk-{name}", :staff), invited("left-{name}", :staff))
  order_boxes(user, name)
  Customer {
    people: [user],
    staff: [copy admin, copy clerk],  // They may see every user's data.
    staff_only: [
      "/_calls/days/*",
      "/_calls/kitchen/*",
      "/_calls/review/*",
      "/_calls/packing/*",
      "/_calls/people/*",
      "/_calls/flavors/* except /_calls/flavors/list",
      "/_calls/shop/update",
      "/_calls/shop/time_zones",
    ],
    refused: [
      (signed_out, "/_calls/account/my_name"),
      (copy clerk, "/_calls/shop/update"),
      (clerk, only_for_admins),
    ],
    leavers: [(leaver, admin.new_call(Server.people.set_disabled(leaver_id, true)))],
  }
}

// Shows the test a call that works for each thing that a customer does, and leaves them one box.
fn order_boxes(user: TestClient, name: Str) {
  form = OrderForm { wishes: six([glazed], avoids: Allergen.all.list()), name: "Box of {name}" }
  (kept, dropped) =
    (user.send(ordering(form.name, form.wishes)), user.send(ordering(form.name, form.wishes)))
  unticked = Unticked { nevers: [lemon], avoids: Allergen.all.list() }
  noted = OrderForm { ..form, note: "Note from {name}", taken_off: unticked, revision: 1 }
  _ = user.send(Server.orders.change(tuesday, kept, Edit.of(form, noted)))
  _ = user.send(Server.orders.saved_form(tuesday, kept))
  user.send(Server.orders.withdraw(tuesday, dropped, Seen.of(form)))
  for allergen in Allergen.all {
    avoiding = OrderForm { ..form, wishes: six([glazed], avoids: [allergen]) }
    number = user.send(ordering(avoiding.name, avoiding.wishes))
    user.send(Server.orders.withdraw(tuesday, number, Seen.of(avoiding)))
  }

  dozen = OrderForm { ..form, wishes: Wishes { size: :dozen } }
  last =
    user.send(Server.orders.place(tuesday, OrderForm { ..dozen, taken_off: unticked, revision: 1 }))
  user.send(Server.orders.withdraw(tuesday, last, Seen.of(dozen)))
}
