import test_tabs { css }
import server/scenarios { TestClient, kill, start, wait }
import ./helpers {
  close_now, confirm_fill, details, glazed, jam, kitchen_day, lemon, maple, ordering, six, swapping,
  tuesday, two_orders,
}
import ./main { play }
import ./days
import ./menu
import ./my_boxes

test "the boxes are filled at the cutoff, even if the server was down then" with scenarios {
  play(() => {
    (admin, _, _) = two_orders()
    wait(8h)
    expect details(admin).summary.stage is :ordering
    is_down = each(false, true)
    if is_down { kill() }
    wait(1h)
    if is_down { start([]) }
    wait(5s)
    boxes = details(admin).boxes
    expect boxes[0].surprises == [glazed, glazed, jam, jam]
    expect boxes[1].surprises == [lemon, lemon, lemon] and details(admin).summary.flagged == 3
  })
}

test "a customer isn't sent their surprises until the fill is confirmed" with scenarios {
  play(() => {
    (admin, _, bo) = two_orders()
    items = bo.send(Server.menu.for_day(tuesday)).items
    close_now(admin)
    expect bo.send(Server.my_boxes.list()).upcoming[0].surprises is none
    expect bo.send(Server.menu.for_day(tuesday)).items == items
    expect bo.send(Server.menu.upcoming()).is_empty()
    confirm_fill(admin)
    expect bo.send(Server.my_boxes.list()).upcoming[0].surprises?.size == 3
  })
}

test "a fill that has changed isn't confirmed, redone or swapped from an old screen"
    with scenarios {
  play(() => {
    (admin, _, _) = two_orders()
    close_now(admin)
    was = details(admin)
    swap = swapping(admin, 1, jam, glazed)
    admin.send(swap)
    stale = Seen.of(was.fingerprint)
    for call in [
      swap,
      Server.review.confirm(tuesday, stale),
      Server.review.refill(tuesday, stale),
    ] {
      expect admin.send(call) fails e and e.code == "changed_elsewhere"
    }
  })
}

// ## Through the page

test "staff see the fill arrive, with its short box flagged and first" with scenarios, test_tabs {
  play(() => {
    (admin, _, _) = two_orders()
    wait(8h + 58m)
    tab = admin.open_tab(kitchen_day)
    expect tab.texts(css("dd")) == ["2", "12 of 34"] and tab.count(css(".flagged")) == 0
    wait(3m)
    expect tab.texts(css("dd")) == ["2", "12 of 34", "3"]
    expect tab.texts(css("article h3")) == ["Bo", "Ann"]
    expect tab.texts(css(".shortage")) == ["3 spaces couldn't be filled"]
    expect tab.count(css("#box-2 .flagged")) == 3
      and tab.count(css("#box-2 .carton .icing-lemon")) == 3

    tab.click("By flavor")
    expect tab.texts(css("td")).chunks(6).map(row => row.join(" ")) == [
      "Honey Glazed 20 0 2 18 Take off",
      "Lemon Drizzle 3 0 3 0 Take off",
      "Maple Pecan 2 2 0 0 Take off",
      "Raspberry Jam 9 0 2 7 Take off",
    ]
  })
}

test "staff bake more to clear a flag, swap a surprise, and confirm" with scenarios, test_tabs {
  play(() => {
    (admin, ann, _) = two_orders()
    tab = admin.open_tab("/kitchen")
    for label in ["Tuesday, Mar 2", "Close orders now", "Close and fill", "Counts and cutoff"] {
      tab.click(label)
    }

    tab.type(lemon, "7")
    tab.type(maple, "1")
    for label in ["Save", "Save and fill afresh"] { tab.click(label) }
    expect tab.is_visible("Customers have been promised 2 Maple Pecan, so make at least that.")
    tab.type(maple, "2")
    for label in ["Save", "Save and fill afresh"] { tab.click(label) }
    expect tab.texts(css("dd")) == ["2", "12 of 38", "0"]

    tab.click("Swap in box 1")
    expect tab.texts(css("[name=taken] option"))
      == ["Honey Glazed (18 spare)", "Raspberry Jam (7 spare)"]
    tab.type("Take out", jam)
    tab.click("Swap")
    tab.click("Confirm the fill")
    expect tab.is_visible("The fill is confirmed")
    expect ann.open_tab("/boxes").texts(css(".line"))
      == ["3 × Honey Glazed", "2 × Maple Pecan", "1 × Raspberry Jam"]
  })
}

test "staff are asked before they confirm a short box, and its customer is told"
    with scenarios, test_tabs {
  play(() => {
    (admin, _, bo) = two_orders()
    close_now(admin)
    (tab, phone) = (admin.open_tab(kitchen_day), bo.open_tab("/boxes"))
    tab.click("Confirm the fill")
    expect tab.is_visible("Leave 3 spaces empty?")
    expect phone.is_visible("The baker is choosing") and not phone.is_visible("Change box 2")
    tab.click("Confirm anyway")
    wait(5s)
    expect phone.texts(css(".line")) == ["3 × Lemon Drizzle"]
    expect phone.is_visible("3 spaces couldn't be filled")
  })
}

test "an early close can be taken back, and doesn't move the cutoff" with scenarios, test_tabs {
  play(() => {
    (admin, ann, _) = two_orders()
    close_now(admin)
    expect admin.send(Server.days.suggestion()).plan.cutoff.time.hour == 18
    tab = admin.open_tab(kitchen_day)
    for label in ["Take orders again", "Take orders"] { tab.click(label) }
    expect ann.send(ordering("Ann", six([lemon, lemon, lemon]))) == 3
    tab.close()

    wait(9h)
    late = details(admin)
    expect late.summary.flagged == 6 and not late.may_resume_orders
    expect admin.send(Server.review.resume_orders(tuesday, Seen.of(late.fingerprint))) fails e
      and e.message.contains("already passed")
  })
}
