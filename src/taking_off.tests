// Taking dropped and sold doughnuts off a day's counts.
import calls { Edit, Seen }
import tasks
import test_tabs { BrowserTab, css }
import server/scenarios { TestClient, anonymous, kill, start, wait }
import ../share/flavor { Flavor }
import ../share/wishes { Wishes }
import ./account { joined }
import ./helpers {
  baking, by_flavor, close_now, confirm_fill, details, glazed, how_many, jam, kitchen_day,
  left_on_menu, lemon, ordering, plan_form, plan_with, set_counts, six, swapping, take_off, taking,
  tuesday, two_trays, walnut,
}
import ./main { play }
import ./people { invited }
import ./days
import ./flavors
import ./menu

// Returns how many Glazed and how many Lemon each box has.
fn contents(staff: TestClient) -> List<(Size, Size)> {
  details(staff).boxes.map(box => {
    doughnuts = box.wishes.must_haves + box.surprises
    (doughnuts.count(it => it == glazed), doughnuts.count(it => it == lemon))
  })
}

test "later orders and the fill go by what's left" with scenarios {
  play(() => {
    (admin, ann) = two_trays()
    _ = ann.send(ordering("Ann", Wishes { size: :dozen }))
    admin.send(taking(15, glazed))
    admin.send(taking(6, lemon))
    expect ann.send(Server.menu.for_day(tuesday)).room == 3
    expect joined("bo").send(ordering("Bo", six())) fails e
      and e.message == "There aren't enough doughnuts left for a box of 6."
    close_now(admin)
    expect contents(admin) == [(6, 6)]
  })
}

test "only staff take doughnuts off, and only a whole number from 1 to the count" with scenarios {
  play(() => {
    (admin, ann) = two_trays()
    posting = `{"day": "2027-03-02", "flavor": "Honey Glazed", "gone": N}`
    for number in ["0", "-1", "1.5"] {
      expect admin.post("/_calls/days/take_off", posting.replace("N", number)).status() == 400
    }

    for gone in [25, Int.max_value() >> 10] {
      expect admin.send(taking(gone, glazed)) fails e
        and e.message == "This day only has 24 Honey Glazed."
    }

    expect admin.send(taking(1, jam)) fails e
      and e.message == "Raspberry Jam isn't on this day's menu."
    expect ann.send(taking(1, glazed)) fails e and e.kind is :forbidden
    expect anonymous().send(taking(1, glazed)) fails e and e.kind is :signed_out
    expect baking(admin) == [24, 12]
    expect admin.post("/_calls/days/take_off", posting.replace("N", "1")).status() == 200
  })
}

test "a flavor that reaches 0 leaves the menu, but the day keeps a doughnut" with scenarios {
  play(() => {
    (admin, ann) = two_trays()
    admin.send(taking(12, lemon))
    expect left_on_menu(ann, lemon) is none
    expect admin.send(taking(24, glazed)) fails e
      and e.message == "A day has to keep at least one doughnut."
    expect baking(admin) == [24]
    admin.send(taking(23, glazed))
    set_counts(admin, [(glazed, 24), (lemon, 12)])  // This is how a slip is put right.
    expect baking(admin) == [24, 12]
  })
}

test "doughnuts that a box has been promised can't be taken off, at any stage" with scenarios {
  play(() => {
    (admin, ann) = two_trays()
    _ = ann.send(ordering("Ann", six([lemon, lemon])))
    expect admin.send(taking(11, lemon)) fails e
      and e.message == "Customers have been promised 2 Lemon Drizzle, which leaves 10 to take off."

    close_now(admin)
    if each(false, true) { confirm_fill(admin) }
    expect admin.send(taking(10, lemon)) fails e
      and e.message == "Customers have been promised 3 Lemon Drizzle, which leaves 9 to take off."
    admin.send(taking(9, lemon))
    expect baking(admin) == [24, 3] and contents(admin) == [(3, 3)]
  })
}

test "a counts form that was opened earlier is refused, and a restart keeps the count"
    with scenarios {
  play(() => {
    (admin, _) = two_trays()
    opened = admin.send(Server.days.plan(tuesday))
    for gone in [3, 4] { admin.send(taking(gone, glazed)) }
    change = Edit.of(opened, plan_with([(glazed, 24), (lemon, 14)]))
    expect admin.send(Server.days.update(tuesday, change)) fails e and e.code == "changed_elsewhere"
    kill()
    start([])
    expect baking(admin) == [17, 12]
  })
}

test "two people take some off at once, and both count unless there aren't enough" with scenarios {
  play(() => {
    staff = [two_trays().0, invited("sam", :staff).0]
    (gone, accepted, left) = each((5, 2, 2), (7, 1, 5))
    simulate(only: [], () => {
      replies = tasks.map_index(2, i => staff[i].post_call(taking(gone, lemon)))
      expect replies.count(reply => reply.status() == 200) == accepted
      expect baking(staff[0]) == [24, left]
    })
  })
}

test "taking off races an order for the same doughnuts, and exactly one wins" with scenarios {
  play(() => {
    (admin, ann) = two_trays()
    simulate(only: [], () => {
      replies = tasks.map_index(2, i => if i == 0 {
        ann.post_call(ordering("Ann", six([lemon])))
      } else {
        admin.post_call(taking(12, lemon))
      })

      expect (replies[0].status(), replies[1].status(), left_on_menu(ann, lemon)) is (
        200,
        400,
        some(11),
      ) | (400, 200, none)
    })
  })
}

// ## Through the page

// Each has a flavor, and how many are baking, must-haves, surprises and spare.
fn rows(tab: BrowserTab) -> List<Text> {
  tab.texts(css("td")).chunks(6).map(row => row[..5].join(" "))
}

test "the kitchen, the menu and a later box go by the new count" with scenarios, test_tabs {
  play(() => {
    (admin, ann) = two_trays()
    tab = by_flavor(admin)
    take_off(tab, "8", lemon)
    expect tab.count(css("dialog")) == 0 and tab.is_visible("Took off 8 Lemon Drizzle.")
    expect rows(tab) == ["Honey Glazed 24 0 0 24", "Lemon Drizzle 4 0 0 4"]
    expect ann.open_tab("/").texts(css(".flavor .badge")) == ["24 left", "Only 4 left"]
    _ = ann.send(ordering("Ann", Wishes { size: :dozen }))
    close_now(admin)
    expect contents(admin) == [(8, 4)]
  })
}

test "during the review nothing is asked, and a swap stays" with scenarios, test_tabs {
  play(() => {
    (admin, ann) = two_trays()
    _ = ann.send(ordering("Ann", six()))
    close_now(admin)
    expect contents(admin) == [(3, 3)]
    admin.send(swapping(admin, 1, lemon, glazed))

    tab = by_flavor(admin)
    take_off(tab, "6", glazed)
    expect tab.count(css("dialog")) == 0 and tab.is_visible("Check the fill before you pack")
    expect rows(tab) == ["Honey Glazed 18 0 4 14", "Lemon Drizzle 12 0 2 10"]
    expect contents(admin) == [(4, 2)]
  })
}

test "a confirmed fill stays confirmed, and packing goes on" with scenarios, test_tabs {
  play(() => {
    (admin, ann) = two_trays()
    _ = ann.send(ordering("Ann", six()))
    _ = joined("bo").send(ordering("Bo", six()))
    close_now(admin)
    tab = admin.open_tab(kitchen_day)
    for label in ["Confirm the fill", "Mark box 1 packed", "By flavor"] { tab.click(label) }
    take_off(tab, "4", lemon)
    expect rows(tab) == ["Honey Glazed 24 0 6 18", "Lemon Drizzle 8 0 6 2"]
    expect tab.is_visible("The fill is confirmed")
    expect ann.open_tab("/boxes").texts(css("article .badge")) == ["Ready for pickup"]

    for label in ["Packing lists", "Mark box 2 packed"] { tab.click(label) }
    expect tab.texts(css("#box-2 .line")) == ["3 × Honey Glazed", "3 × Lemon Drizzle"]
    expect details(admin).summary.packed == 2
  })
}

test "the dialog says why a number is refused, and a flavor at 0 loses its row"
    with scenarios, test_tabs {
  play(() => {
    tab = by_flavor(two_trays().0)
    mistakes: [(Str, Str)] = [
      ("0", "Enter a whole number, 1 or more."),
      ("-1", "Enter a whole number, 1 or more."),
      ("1.5", "Enter a whole number."),
      ("25", "This day only has 24 Honey Glazed."),
    ]
    for (typed, reason) in mistakes {
      take_off(tab, typed, glazed)
      expect tab.texts(css(".field-error, .form-error")) == [reason]
      tab.click("Cancel")
    }

    take_off(tab, "12", lemon)
    take_off(tab, "24", glazed)
    expect tab.is_visible("A day has to keep at least one doughnut.")
    tab.click("Cancel")
    expect rows(tab) == ["Honey Glazed 24 0 0 24"]
  })
}

test "someone whose flavor has just left the menu is told so" with scenarios, test_tabs {
  play(() => {
    (admin, _) = two_trays()
    tab = by_flavor(admin)
    tab.click("Take off {lemon}")
    tab.type(how_many, "2")
    admin.send(taking(12, lemon))
    wait(5s)
    tab.click("Take them off")
    expect tab.is_visible("Lemon Drizzle isn't on this day's menu.")
  })
}

test "two people's doughnuts each count once, and an open counts form doesn't put them back"
    with scenarios, test_tabs {
  play(() => {
    (admin, _) = two_trays()
    (first, second) = (by_flavor(admin), by_flavor(invited("sam", :staff).0))
    third = invited("tia", :staff).0.open_tab(plan_form)
    types_first = each(false, true)
    if types_first { third.type(lemon, "14") }
    take_off(first, "3", glazed)
    second.set_network(:lost_reply(1))
    take_off(second, "4", glazed)
    wait(30s)
    expect second.count(css("dialog")) == 0
    for tab in [first, second] { expect rows(tab)[0] == "Honey Glazed 17 0 0 17" }

    if not types_first { third.type(lemon, "14") }
    third.click("Save")
    expect third.has_text(css(".form-error"), "has changed since you opened it")
    expect third.value(glazed) == "17" and third.value(lemon) == "14"
    kill()
    start([])
    expect baking(admin) == [17, 12]

    third.click("Save")  // They've now been shown the new count.
    expect baking(admin) == [17, 14]
  })
}

test "doughnuts count once if the server restarts before the page tries again"
    with scenarios, test_tabs {
  play(() => {
    (admin, _) = two_trays()
    tab = by_flavor(admin)
    tab.set_network(:lost_reply(1))
    take_off(tab, "4", glazed)
    expect baking(admin) == [20, 12] and tab.count(css("dialog")) == 1
    kill()
    wait(each(0s, 2m))  // The page stops trying in a long outage, and asks what became of it.
    start([])
    wait(1m)
    expect baking(admin) == [20, 12] and tab.count(css("dialog")) == 0

    take_off(tab, "4", glazed)  // The same number again is another four doughnuts.
    expect baking(admin) == [16, 12]
  })
}

test "a flavor that was kept out of a box sells out, and that doesn't stop its packing"
    with scenarios, test_tabs {
  play(() => {
    (admin, ann) = two_trays()
    _ = ann.send(ordering("Ann", six()))
    admin.send(Server.flavors.add(Flavor { name: walnut }))
    set_counts(admin, [(glazed, 24), (walnut, 2)])
    close_now(admin)
    confirm_fill(admin)
    tab = admin.open_tab(kitchen_day)
    expect tab.count(css(".kept-out")) == 1
    admin.send(taking(2, walnut))
    wait(each(0s, 5s))  // The page may have heard of it by then, or not.
    tab.click("Mark box 1 packed")
    expect details(admin).summary.packed == 1
  })
}
