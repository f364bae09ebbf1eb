import test_tabs { css }
import server/scenarios { TestClient }
import ../share/flavor { Flavor }
import ./account { signed_in }
import ./helpers {
  glazed, jam, kitchen_day, maple, open_shop, plan_form, plan_with, set_counts, tuesday, two_orders,
  wednesday,
}
import ./main { play }
import ./shop { ShopDetails }
import ./flavors

test "a day is refused if it's posted, past, empty or has an unknown flavor" with scenarios {
  play(() => {
    admin = open_shop()
    mistakes: [(Int, Str, Count, Str)] = [
      (2, glazed, 12, "already been posted"),
      (1, glazed, 12, "cutoff has already passed"),
      (3, glazed, 0, "at least one flavor"),
      (3, "Tuna", 12, "doesn't make Tuna"),
    ]
    for (date, flavor, count, reason) in mistakes {
      new = NewDay { day: tuesday.with_day(date), plan: plan_with([(flavor, count)]) }
      expect admin.send(Server.days.post(new)) fails e and e.message.contains(reason)
    }
  })
}

test "the next day is suggested with the last one's counts" with scenarios {
  play(() => {
    admin = open_shop()
    expect admin.send(Server.days.suggestion())
      == NewDay { day: wednesday, plan: admin.send(Server.days.plan(tuesday)) }
  })
}

test "a form that's out of date doesn't undo someone else's counts" with scenarios {
  play(() => {
    admin = open_shop()
    stale = Edit.of(admin.send(Server.days.plan(tuesday)), plan_with([(glazed, 5)]))
    set_counts(admin, [(glazed, 48)])
    expect admin.send(Server.days.update(tuesday, stale)) fails e and e.code == "changed_elsewhere"
  })
}

test "a retired flavor stays on its day, but can't go on a new one" with scenarios {
  play(() => {
    admin = open_shop()
    earlier = admin.send(Server.days.suggestion())
    was = copy (admin.send(Server.flavors.list()).first_where(it => it.name == jam) else never)
    _ = admin.send(Server.flavors.update(jam, Edit.of(was, Flavor { ..was, is_retired: true })))
    set_counts(admin, [(glazed, 20), (jam, 12)])
    expect admin.send(Server.days.post(earlier)) fails e and e.message.contains("doesn't make")
    _ = admin.send(Server.days.post(admin.send(Server.days.suggestion())))
  })
}

test "a day's plan needs agreement from its cutoff on, even if its fill is late" {
  cutoff = Moment.epoch() + 1h
  expect at_stake(Bake(cutoff, Map()), cutoff - 1ms) is none
  expect at_stake(Bake(cutoff, Map()), cutoff) is not none
}

// ## Through the page

test "a new shop posts tomorrow's counts, and then changes them" with scenarios, test_tabs {
  play(() => {
    tab = signed_in("admin").open_tab("/kitchen")
    tab.click("Post a day")
    tab.click("Add twelve classics")
    tab.type(glazed, "20")
    tab.type(maple, "-1")
    tab.click("Post this day")
    expect tab.count(css(".field-error")) == 1
    tab.type(maple, "15")
    expect tab.has_text(css("output"), "35 doughnuts in all, enough for 2 dozen.")
    tab.click("Post this day")
    tab.visit("/kitchen")
    expect tab.texts(css("td"))
      == ["Tuesday, Mar 2", "Taking orders", "Mon, Mar 1 at 6:00 PM", "0", "0 of 35"]

    tab.visit(plan_form)
    tab.type(jam, "5")
    tab.type("Orders close", "On the day")
    tab.type("Cutoff time", "05:30")
    tab.click("Save")
    tab.visit("/kitchen")
    expect tab.texts(css("td"))[2..] == ["Tue, Mar 2 at 5:30 AM", "0", "0 of 40"]
  })
}

test "a day with no orders can be removed" with scenarios, test_tabs {
  play(() => {
    tab = open_shop().open_tab(kitchen_day)
    for label in ["Remove this day", "Remove"] { tab.click(label) }
    expect tab.address() == "/kitchen" and tab.has_text(css("main"), "Nothing is posted yet.")
  })
}

test "a day with orders can't be removed" with scenarios, test_tabs {
  play(() => {
    (admin, _, _) = two_orders()
    expect not admin.open_tab(kitchen_day).is_visible("Remove this day")
    expect admin.send(Server.days.remove(tuesday)) fails e and e.message.contains("has had orders")
  })
}

test "a cutoff is set by the shop's clock, and shown by the reader's" with scenarios, test_tabs {
  play(() => {
    admin = signed_in("admin")
    was = admin.send(Server.shop.details())
    _ = admin.send(Server.shop.update(Edit.of(was, ShopDetails {
      ..was,
      time_zone: "Europe/Paris",
    })))

    tab = open_shop().open_tab(kitchen_day)
    expect tab.is_visible("Cutoff: Mon, Mar 1 at 5:00 PM")
    tab.click("Counts and cutoff")
    expect tab.value("Cutoff time") == "18:00" and tab.has_text(css(".alert"), "Europe/Paris")
  })
}
