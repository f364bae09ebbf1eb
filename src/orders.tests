import tasks
import server/scenarios { anonymous, kill, start, wait }
import ./account { joined }
import ./bake { six }
import ./days { glazed, jam, lemon, maple, open_shop, set_counts, tuesday }
import ./main { play }

pub fn ordering(name: Str, wishes: Wishes) -> calls.ExportCall<Int> {
  Server.orders.place(tuesday, OrderForm { wishes, name })
}

test "five people race for the last two Maples, and exactly two get one" with scenarios {
  play(() => {
    _ = open_shop()
    customers = ["bo", "cy", "di", "ed", "flo"].map(name => joined(name))
    simulate(only: [], () => {
      replies = tasks.map_index(5, i => customers[i].post_call(ordering("Me", six([maple]))))
      expect replies.count(reply => reply.status() == 200) == 2
      expect replies.count(reply => reply.contains("There's no Maple Pecan left")) == 3
    })
  })
}

test "an order is taken once and stays reserved, through crashes and a restart" with scenarios {
  play(() => {
    _ = open_shop()
    (ann, bo) = (joined("ann").with_header("idempotency-key", "first-order"), joined("bo"))
    _ = simulate(() => ann.post_call(ordering("Ann", six([maple]))))
    expect ann.send(ordering("Ann", six([maple]))) == 1
    kill()
    start([])
    expect bo.send(ordering("Bo", six([maple, maple]))) fails e
      and e.message == "We only have 1 Maple Pecan left for this day."
  })
}

test "only its customer can read, change or withdraw an order" with scenarios {
  play(() => {
    (admin, ann) = (open_shop(), joined("ann"))
    reading = Server.orders.saved_form(tuesday, ann.send(ordering("Ann", six(nevers: [jam]))))
    form = ann.send(reading)
    changing = Server.orders.change(tuesday, 1, Edit.of(form, OrderForm { ..form, wishes: six() }))
    withdrawing = Server.orders.withdraw(tuesday, 1, Seen.of(form))
    for other in [joined("bo"), admin] {
      expect other.send(reading) fails e and e.kind is :not_found
      expect other.send(changing) fails e and e.kind is :not_found
      expect other.send(withdrawing) fails e and e.kind is :not_found
    }

    expect anonymous().send(ordering("Nobody", six())) fails e and e.kind is :signed_out
    expect ann.send(changing).wishes.nevers.is_empty()
    expect ann.send(withdrawing) fails e and e.code == "changed_elsewhere"
  })
}

test "nothing is ordered, changed or withdrawn after the cutoff" with scenarios {
  play(() => {
    (_, ann) = (open_shop(), joined("ann"))
    form = ann.send(Server.orders.saved_form(tuesday, ann.send(ordering("Ann", six()))))
    wait(9h)
    changing = Server.orders.change(tuesday, 1, Edit.of(form, OrderForm { ..form, note: "Late" }))
    expect ann.send(ordering("Ann", six())) fails e and e.message.contains("have closed")
    expect ann.send(changing) fails e and e.message.contains("have closed")
    expect ann.send(Server.orders.withdraw(tuesday, 1, Seen.of(form))) fails e
      and e.message.contains("have closed")
  })
}

test "a never has to be one of the shop's flavors, though not on the menu" with scenarios {
  play(() => {
    (_, ann) = (open_shop(), joined("ann"))
    expect ann.send(ordering("Ann", six(nevers: ["lemon drizzle"]))) fails e
      and e.message.contains("isn't ours")
    number = ann.send(ordering("Ann", six(nevers: ["Pistachio", lemon, lemon])))
    expect ann.send(Server.orders.saved_form(tuesday, number)).wishes.nevers == [lemon, "Pistachio"]
  })
}

test "a customer can order six boxes for a day, and staff can take more" with scenarios {
  play(() => {
    (admin, ann) = (open_shop(), joined("ann"))
    set_counts(admin, [(glazed, 200)])
    for _ in 0..7 { _ = admin.send(ordering("By phone", six())) }
    for _ in 0..6 { _ = ann.send(ordering("Ann", six())) }
    expect ann.send(ordering("Ann", six())) fails e and e.message.contains("6 boxes for one day")
  })
}
