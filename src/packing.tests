import tasks
import test_tabs { css }
import server/scenarios { TestClient, wait }
import ../share/day { Stage }
import ../share/order_form { OrderForm }
import ./account { joined }
import ./helpers {
  close_now, confirm_fill, details, glazed, kitchen_day, lemon, maple, marking, open_shop,
  set_counts, six, tuesday, two_orders,
}
import ./main { play }
import ./people { invited }
import ./orders

fn confirmed_day() -> (TestClient, TestClient, TestClient) {
  (admin, ann, bo) = two_orders()
  close_now(admin)
  confirm_fill(admin)
  (admin, ann, bo)
}

test "a box is packed from its list and handed over, while its customer watches"
    with scenarios, test_tabs {
  play(() => {
    (admin, ann, _) = confirmed_day()
    (tab, phone) = (admin.open_tab(kitchen_day), ann.open_tab("/boxes"))
    expect tab.texts(css("#box-1 .line"))
      == ["2 × Honey Glazed", "2 × Maple Pecan", "2 × Raspberry Jam"]
    expect tab.texts(css(".nevers"))
      == ["Never: Lemon Drizzle", "Never: Honey Glazed, Raspberry Jam"]
    expect tab.texts(css("#box-2 .shortage")) == ["3 spaces couldn't be filled"]

    tab.click("Mark box 1 packed")
    wait(5s)
    expect phone.is_visible("Ready for pickup")
      and tab.texts(css("dd"))[3..] == ["1 of 2", "0 of 2"]
    tab.click("Hand over box 1")
    wait(5s)
    expect phone.is_visible("Picked up") and tab.texts(css("dd"))[3..] == ["1 of 2", "1 of 2"]

    tab.click("Kitchen")
    expect tab.texts(css("td .badge")) == ["1 to pack", "3 flagged"]
    expect tab.texts(css("td"))[3..] == ["2", "12 of 34"]
  })
}

test "staff find a box by its name, its number or its state" with scenarios, test_tabs {
  play(() => {
    tab = confirmed_day().0.open_tab(kitchen_day)
    tab.click("Mark box 1 packed")
    for (filter, name) in [("Flagged", "Bo"), ("To hand over", "Ann"), ("To pack", "Bo")] {
      tab.click(filter)
      expect tab.texts(css("article h3")) == [name]
    }

    tab.click("All")
    tab.type("Find a box", each("bo", "2"))
    expect tab.texts(css("article h3")) == ["Bo"]
  })
}

test "of two packers who take the same box, the second is told" with scenarios {
  play(() => {
    packers = [confirmed_day().0, invited("sam", :staff).0]
    call = marking(packers[0], 1, :packed)
    replies = tasks.map_index(2, i => packers[i].post_call(call))
    expect replies.count(reply => reply.contains("changed_elsewhere")) == 1
    expect details(packers[0]).summary.packed == 1
  })
}

test "only staff pack, and only while the fill is confirmed" with scenarios, test_tabs {
  play(() => {
    (admin, ann, _) = confirmed_day()
    expect ann.send(marking(admin, 1, :packed)) fails e and e.kind is :forbidden
    tab = admin.open_tab(kitchen_day)
    for label in ["Reopen the fill", "Reopen"] { tab.click(label) }
    expect not tab.is_visible("Mark box 1 packed")
    expect admin.send(marking(admin, 1, :packed)) fails e and e.message.contains("Confirm the fill")
  })
}

test "a box that staff cancel fills another's flags, and its customer sees why"
    with scenarios, test_tabs {
  play(() => {
    (admin, ann, _) = two_orders()
    close_now(admin)
    tab = admin.open_tab(kitchen_day)
    tab.click("Cancel box 1")
    tab.type("What to tell the customer", "You phoned to cancel.")
    tab.click("Cancel the box")
    expect tab.texts(css(".line")) == ["3 × Lemon Drizzle", "2 × Maple Pecan"]
    expect tab.texts(css("dd")) == ["1", "6 of 34", "1"]

    phone = ann.open_tab("/boxes")
    expect phone.is_visible("The shop canceled box 1 for Tuesday, Mar 2: You phoned to cancel.")
    expect phone.count(css("article")) == 0
  })
}

test "canceling a box warns that swaps may be lost, just during a review with flagged spaces"
    with scenarios, test_tabs {
  play(() => {
    (admin, _, _) = two_orders()  // Box 2 will be short, and box 1 won't.
    (stage, is_short) = (each(Stage.ordering, :reviewing, :confirmed), each(true, false))
    if not is_short { set_counts(admin, [(glazed, 20), (lemon, 6), (maple, 2)]) }
    if stage is not :ordering { close_now(admin) }
    if stage is :confirmed { confirm_fill(admin) }
    tab = admin.open_tab(kitchen_day)
    tab.click("Cancel box 1")
    expect tab.has_text(css("dialog"), "Any swaps in them would be lost.")
      == (stage is :reviewing and is_short)
  })
}

test "a packing list says who ordered, their note, and which are must-haves"
    with scenarios, test_tabs {
  play(() => {
    admin = open_shop()
    form = OrderForm {
      wishes: six([glazed, maple, maple], nevers: [lemon]),
      name: "Gran",
      note: "At 8",
    }

    _ = joined("ann").send(Server.orders.place(tuesday, form))
    close_now(admin)
    confirm_fill(admin)
    tab = admin.open_tab(kitchen_day)
    expect tab.is_visible("Half dozen, ordered by ann") and tab.is_visible("“At 8”")
    expect tab.texts(css(".line")) == ["2 × Honey Glazed", "2 × Maple Pecan", "2 × Raspberry Jam"]
    expect tab.texts(css(".contents small")) == ["1 must-have", "must-have"]
  })
}

test "the list of days follows the work, and a slip can be undone" with scenarios, test_tabs {
  play(() => {
    tab = confirmed_day().0.open_tab("/kitchen")
    steps: [(List<Text>, Str)] = [
      (["Mark box 1 packed", "Undo packing box 1"], "2 to pack"),
      (["Mark box 1 packed", "Mark box 2 packed"], "2 to hand over"),
      (["Hand over box 1", "Hand over box 2"], "Done"),
      (["Undo pickup of box 2"], "1 to hand over"),
      (["Reopen the fill", "Reopen", "Fill again", "Start over"], "Fill to confirm"),
    ]
    for (buttons, status) in steps {
      tab.click("Tuesday, Mar 2")
      for button in buttons { tab.click(button) }
      tab.click("Kitchen")
      expect tab.texts(css("td .badge")) == [status, "3 flagged"]
    }
  })
}

test "staff aren't told to bake more when that's needless, or wouldn't help"
    with scenarios, test_tabs {
  play(() => {
    admin = confirmed_day().0
    tab = admin.open_tab(kitchen_day)
    advice = if each(true, false) {
      tab.click("Cancel box 1")  // Bo, who is short, accepts its two Maples.
      tab.type("What to tell the customer", "You phoned to cancel.")
      tab.click("Cancel the box")
      "Press Fill again"
    } else {
      tab.click("Mark box 2 packed")
      "A packed box isn't topped up."
    }

    for label in ["Reopen the fill", "Reopen"] { tab.click(label) }
    expect tab.has_text(css(".step"), advice) and not tab.has_text(css(".step"), "Bake more")
  })
}
