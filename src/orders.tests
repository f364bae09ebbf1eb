import sim
import tasks
import test_tabs { css, open_tab }
import server/scenarios { anonymous, becomes_true, kill, start, wait }
import ./account { join_by_form, joined }
import ./days { NewDay }
import ./helpers {
  cancel_box, details, first_box_form, friday, glazed, jam, lemon, maple, new_box_form, open_shop,
  ordering, plan_with, post_day, set_counts, set_label, six, thursday, tuesday, wednesday,
}
import ./main { play }
import ./my_boxes
import ./review

test "five people race for the last two Maples, and exactly two get one" with scenarios {
  play(() => {
    _ = open_shop()
    customers = ["bo", "cy", "di", "ed", "flo"].map(name => joined(name))
    simulate(only: [], () => {
      replies = tasks.map_index(5, i => customers[i].post_call(ordering("Me", six([maple]))))
      expect replies.count(reply => reply.status() == 200) == 2
      expect replies.count(reply => reply.contains("There's no Maple Pecan left")) == 3
    })
  })
}

test "an order races a cut in its flavor's count, and exactly one wins" with scenarios {
  play(() => {
    (admin, ann) = (open_shop(), joined("ann"))
    was = admin.send(Server.days.plan(tuesday))
    cutting = Server.days.update(tuesday, Edit.of(was, plan_with([(glazed, 20), (maple, 1)])))
    simulate(only: [], () => {
      replies = tasks.map_index(2, i => {
        if i == 0 {
          ann.post_call(ordering("Ann", six([maple, maple])))
        } else {
          admin.post_call(cutting)
        }
      })

      tray = details(admin).trays.first_where(it => it.flavor == maple)
      expect (replies[0].status(), replies[1].status(), tray?.baking, tray?.must_haves) is (
        200,
        400,
        some(2),
        some(2),
      ) | (400, 200, some(1), some(0))
    })
  })
}

test "a new never races the fill, and is either refused or kept out of the box" with scenarios {
  play(() => {
    (admin, ann) = (open_shop(), joined("ann"))
    was = ann.send(Server.orders.saved_form(tuesday, ann.send(ordering("Ann", six()))))
    changing = Server.orders.change(tuesday, 1, Edit.of(was, OrderForm {
      ..was,
      wishes: six(nevers: [glazed]),
    }))

    closing = Server.review.close_early(tuesday, Seen.of(details(admin).summary.cutoff))
    simulate(only: [], () => {
      replies = tasks.map_index(2, i => if i == 0 {
        ann.post_call(changing)
      } else {
        admin.post_call(closing)
      })

      surprises = details(admin).boxes[0].surprises
      expect replies[1].status() == 200 and surprises.size == 6
      expect (replies[0].status(), surprises.has(glazed)) is (200, false) | (400, true)
    })
  })
}

test "an order is taken once and stays reserved, through crashes and a restart" with scenarios {
  play(() => {
    _ = open_shop()
    (ann, bo) = (joined("ann").with_header("idempotency-key", "first-order"), joined("bo"))
    _ = simulate(() => ann.post_call(ordering("Ann", six([maple]))))
    expect ann.send(ordering("Ann", six([maple]))) == 1
    kill()
    start([])
    expect bo.send(ordering("Bo", six([maple, maple]))) fails e
      and e.message == "We only have 1 Maple Pecan left for this day."
  })
}

test "only its customer can read, change or withdraw an order" with scenarios {
  play(() => {
    (admin, ann) = (open_shop(), joined("ann"))
    reading = Server.orders.saved_form(tuesday, ann.send(ordering("Ann", six(nevers: [jam]))))
    form = ann.send(reading)
    changing = Server.orders.change(tuesday, 1, Edit.of(form, OrderForm { ..form, wishes: six() }))
    withdrawing = Server.orders.withdraw(tuesday, 1, Seen.of(form))
    for other in [joined("bo"), admin] {
      expect other.send(reading) fails e and e.kind is :not_found
      expect other.send(changing) fails e and e.kind is :not_found
      expect other.send(withdrawing) fails e and e.kind is :not_found
    }

    expect anonymous().send(ordering("Nobody", six())) fails e and e.kind is :signed_out
    expect ann.send(changing).wishes.nevers.is_empty()
    expect ann.send(withdrawing) fails e and e.code == "changed_elsewhere"
  })
}

test "nothing is ordered, changed or withdrawn after the cutoff" with scenarios {
  play(() => {
    (_, ann) = (open_shop(), joined("ann"))
    form = ann.send(Server.orders.saved_form(tuesday, ann.send(ordering("Ann", six()))))
    wait(9h)
    changing = Server.orders.change(tuesday, 1, Edit.of(form, OrderForm { ..form, note: "Late" }))
    expect ann.send(ordering("Ann", six())) fails e and e.message.contains("have closed")
    expect ann.send(changing) fails e and e.message.contains("have closed")
    expect ann.send(Server.orders.withdraw(tuesday, 1, Seen.of(form))) fails e
      and e.message.contains("have closed")
  })
}

test "a never has to be one of the shop's flavors, though not on the menu" with scenarios {
  play(() => {
    (_, ann) = (open_shop(), joined("ann"))
    expect ann.send(ordering("Ann", six(nevers: ["lemon drizzle"]))) fails e
      and e.message.contains("isn't ours")
    number = ann.send(ordering("Ann", six(nevers: ["Pistachio", lemon, lemon])))
    expect ann.send(Server.orders.saved_form(tuesday, number)).wishes.nevers == [lemon, "Pistachio"]
  })
}

test "a customer can order six boxes for a day, and staff can take more" with scenarios {
  play(() => {
    (admin, ann) = (open_shop(), joined("ann"))
    set_counts(admin, [(glazed, 200)])
    for _ in 0..7 { _ = admin.send(ordering("By phone", six())) }
    for _ in 0..6 { _ = ann.send(ordering("Ann", six())) }
    expect ann.send(ordering("Ann", six())) fails e and e.message.contains("6 boxes for one day")
  })
}

test "a new order starts with the last nevers, even if an older box is for a later day"
    with scenarios {
  play(() => {
    (admin, ann) = (open_shop(), joined("ann"))
    post_day(admin, friday, [(glazed, 12)])
    _ = ann.send(Server.orders.place(friday, OrderForm { wishes: six(), name: "Ann" }))
    _ = ann.send(ordering("Ann", six(nevers: [maple])))
    expect ann.send(Server.orders.blank_form()).wishes.nevers == [maple]
  })
}

type Errand = order | change_wishes | change_note | withdraw | be_canceled

test "a new order starts with the nevers and allergens last set, whatever became of that box" (
  errands: [Errand; 6],
) with scenarios {
  set_time_limit(2m)
  play(() => {
    (admin, ann, bo) = (open_shop(), joined("ann"), joined("bo"))
    posted = [wednesday, thursday, friday]
    for day in posted { post_day(admin, day, [(glazed, 99)]) }
    var last_set = Wishes {}
    for errand in errands {
      nevers = [lemon, maple, jam].filter(_ => Sim.below(2) == 0).map(it => Text(it))
      avoids = [Allergen.milk, :soy].filter(_ => Sim.below(2) == 0)
      drawn = OrderForm { wishes: six(nevers: nevers, avoids: avoids), name: "Ann" }
      boxes = ann.send(Server.my_boxes.list()).upcoming
      match (errand, if boxes.is_empty() { none } else { some(sim.one_of(boxes)) }) {
        (:order, _) | (_, none) => {
          _ = ann.send(Server.orders.place(sim.one_of(posted), drawn))
          last_set = Wishes { nevers, avoids }
        }
        (:change_wishes, some(box)) => {
          _ = ann.send(Server.orders.change(box.day, box.number, Edit.of(box.form, drawn)))
          if nevers != box.form.wishes.nevers { last_set.nevers = nevers }
          if avoids != box.form.wishes.avoids { last_set.avoids = avoids }
        }
        (:change_note, some(box)) => {
          noted = Edit.of(box.form, OrderForm { ..box.form, note: "At 8" })
          _ = ann.send(Server.orders.change(box.day, box.number, noted))
        }
        (:withdraw, some(box)) =>
          ann.send(Server.orders.withdraw(box.day, box.number, Seen.of(box.form)))
        (:be_canceled, some(box)) => cancel_box(admin, box.day, box.number, "The oven broke.")
      }

      expect ann.send(Server.orders.blank_form()).wishes == last_set
      expect bo.send(Server.orders.blank_form()).wishes == Wishes {}
    }
  })
}

// ## Through the page

test "a visitor joins, builds a box, and changes it" with scenarios, test_tabs {
  play(() => {
    (_, tab) = (open_shop(), open_tab("/"))
    tab.click("Order a box")
    join_by_form(tab, "ann")
    for flavor in [maple, maple, lemon, jam] { tab.click("One more {flavor}") }
    expect tab.is_disabled("One more {maple}")
    for flavor in [lemon, "Pistachio"] { tab.click("Never {flavor}") }
    expect tab.is_visible("3 of 12 picked") and tab.is_disabled("One more {lemon}")
    tab.click("Place order")
    expect tab.address() == "/boxes" and tab.is_visible("Box 1 · Dozen for ann")
    expect tab.texts(css(".line")) == ["2 × Maple Pecan", "1 × Raspberry Jam", "9 × Baker's choice"]

    // The menu has no Maples left, but this box may keep its own.
    tab.click("Change box 1")
    for label in ["One less {maple}", "One more {maple}", "One less {jam}", "Half dozen"] {
      tab.click(label)
    }

    tab.click("Save changes")
    expect tab.address() == "/boxes"
    expect tab.texts(css(".line")) == ["2 × Maple Pecan", "4 × Baker's choice"]

    tab.visit(new_box_form)
    expect tab.is_visible("Never: Lemon Drizzle, Pistachio") and tab.is_visible("0 of 12 picked")
  })
}

test "the builder warns of a box that would be short, or overfull" with scenarios, test_tabs {
  play(() => {
    tab = open_shop().open_tab(new_box_form)
    for _ in 0..8 { tab.click("One more {glazed}") }
    tab.click("Half dozen")
    expect tab.is_visible("This box holds 6, so take out 2.")
    for flavor in [glazed, jam] { tab.click("Never {flavor}") }
    expect tab.is_visible("With these nevers, at least 1 space would stay empty.")
  })
}

test "someone who is beaten to a must-have is told, and keeps their other choices"
    with scenarios, test_tabs {
  play(() => {
    (admin, tab) = (open_shop(), joined("ann").open_tab(new_box_form))
    for flavor in [maple, jam, lemon] { tab.click("One more {flavor}") }
    tab.set_network(:late_request(2s))
    tab.click("Place order")
    _ = admin.send(ordering("Bo", six([maple, maple])))
    expect becomes_true(10s, () => tab.is_visible("There's no Maple Pecan left for this day."))
    tab.set_network(:ok)
    tab.click("One less {maple}")

    set_counts(admin, [(glazed, 20), (jam, 9), (maple, 2)])
    wait(10s)
    tab.click("Take out {lemon}")
    tab.click("Place order")
    expect tab.address() == "/boxes"
    expect tab.texts(css(".line")) == ["1 × Raspberry Jam", "11 × Baker's choice"]
  })
}

test "a box is ordered once, whatever the network does" with scenarios, test_tabs {
  play(() => {
    (_, tab) = (open_shop(), joined("ann").open_tab(new_box_form))
    tab.click("Never {lemon}")
    tab.set_network(each(:lost_request(1), :lost_reply(1), :repeat(5s)))
    tab.click("Place order")
    wait(45s)
    expect tab.texts(css("article hgroup p")) == ["Box 1 · Dozen for ann"]
  })
}

test "on a sold-out day, a box can still be changed but not made bigger" with scenarios, test_tabs {
  play(() => {
    admin = open_shop()
    set_counts(admin, [(glazed, 6)])
    _ = admin.send(ordering("Ann", six()))
    tab = admin.open_tab(first_box_form)
    expect tab.count(css(".alert")) == 0
    tab.click("Dozen")
    expect tab.texts(css(".alert")) == ["There aren't enough doughnuts left for a box of 12."]
  })
}

test "a box that's half built outlasts a reload, or a look at the menu" with scenarios, test_tabs {
  play(() => {
    (admin, ann) = (open_shop(), joined("ann"))
    set_label(admin, jam, some([:wheat]))
    _ = ann.send(ordering("ann", Wishes { size: :dozen }))
    tab = ann.open_tab(each(new_box_form, first_box_form))
    for label in ["Half dozen", "One more {jam}", "Never {maple}", "egg"] { tab.click(label) }
    tab.type("Note for the shop", "At 8")
    if each(true, false) {
      tab.reload()
    } else {
      tab.click("Menu")
      tab.back()
    }

    expect tab.is_visible("Never: Maple Pecan") and tab.has_text(css(".kept"), "hasn't been saved")
    tab.click(css(".builder .primary"))
    expect ann.send(Server.my_boxes.list()).upcoming.last()?.form == OrderForm {
      wishes: six([jam], nevers: [maple], avoids: [:egg]),
      name: "ann",
      note: "At 8",
    }
  })
}

test "choices don't come back once they've been ordered, or left" with scenarios, test_tabs {
  play(() => {
    (_, tab) = (open_shop(), joined("ann").open_tab(new_box_form))
    for label in ["One more {jam}", "Place order", "Menu", "Order a box"] { tab.click(label) }
    expect tab.is_visible("0 of 12 picked")

    tab.click("My boxes")
    for label in ["Change box 1", "Never {jam}", "Leave it as it was", "Change box 1"] {
      tab.click(label)
    }

    expect tab.is_visible("1 of 12 picked") and tab.count(css(".nevers")) == 0
  })
}
