// Taking dropped and sold doughnuts off a day's counts.
import calls { Edit }
import tasks
import server/scenarios { TestClient, anonymous, kill, start }
import ../share/day { Gone }
import ../share/wishes { Wishes }
import ./account { joined }
import ./avoiding { labeled_shop, left_on_menu }
import ./bake { six }
import ./days { glazed, jam, lemon, maple, plan_with, set_counts, tuesday }
import ./main { play }
import ./orders { ordering }
import ./people { invited }
import ./review { close_now, confirm_fill, details }
import ./menu

// Returns the admin and Ann.
fn two_trays() -> (TestClient, TestClient) { labeled_shop([(glazed, 24), (lemon, 12)]) }

fn taking(gone: Gone, flavor: Str) -> calls.ExportCall<()> {
  Server.days.take_off(tuesday, flavor, gone)
}

fn baking(staff: TestClient) -> List<Int> { details(staff).trays.map(tray => tray.baking) }

// Returns how many Glazed and how many Lemon each box has.
fn contents(staff: TestClient) -> List<(Size, Size)> {
  details(staff).boxes.map(box => {
    doughnuts = box.wishes.must_haves + box.surprises
    (doughnuts.count(it => it == glazed), doughnuts.count(it => it == lemon))
  })
}

test "later orders and the fill go by what's left" with scenarios {
  play(() => {
    (admin, ann) = two_trays()
    _ = ann.send(ordering("Ann", Wishes { size: :dozen }))
    admin.send(taking(15, glazed))
    admin.send(taking(6, lemon))
    expect ann.send(Server.menu.for_day(tuesday)).room == 3
    expect joined("bo").send(ordering("Bo", six())) fails e
      and e.message == "There aren't enough doughnuts left for a box of 6."
    close_now(admin)
    expect contents(admin) == [(6, 6)]
  })
}

test "only staff take doughnuts off, and only a whole number from 1 to the count" with scenarios {
  play(() => {
    (admin, ann) = two_trays()
    posting = `{"day": "2027-03-02", "flavor": "Honey Glazed", "gone": N}`
    for number in ["0", "-1", "1.5"] {
      expect admin.post("/_calls/days/take_off", posting.replace("N", number)).status() == 400
    }

    for gone in [25, Int.max_value() >> 10] {
      expect admin.send(taking(gone, glazed)) fails e
        and e.message == "This day only has 24 Honey Glazed."
    }

    expect admin.send(taking(1, jam)) fails e
      and e.message == "Raspberry Jam isn't on this day's menu."
    expect ann.send(taking(1, glazed)) fails e and e.kind is :forbidden
    expect anonymous().send(taking(1, glazed)) fails e and e.kind is :signed_out
    expect baking(admin) == [24, 12]
    expect admin.post("/_calls/days/take_off", posting.replace("N", "1")).status() == 200
  })
}

test "a flavor that reaches 0 leaves the menu, but the day keeps a doughnut" with scenarios {
  play(() => {
    (admin, ann) = two_trays()
    admin.send(taking(12, lemon))
    expect left_on_menu(ann, lemon) is none
    expect admin.send(taking(24, glazed)) fails e
      and e.message == "A day has to keep at least one doughnut."
    expect baking(admin) == [24]
    admin.send(taking(23, glazed))
    set_counts(admin, [(glazed, 24), (lemon, 12)])  // This is how a slip is put right.
    expect baking(admin) == [24, 12]
  })
}

test "doughnuts that a box has been promised can't be taken off, at any stage" with scenarios {
  play(() => {
    (admin, ann) = two_trays()
    _ = ann.send(ordering("Ann", six([lemon, lemon])))
    expect admin.send(taking(11, lemon)) fails e
      and e.message == "Customers have been promised 2 Lemon Drizzle, which leaves 10 to take off."

    close_now(admin)
    if each(false, true) { confirm_fill(admin) }
    expect admin.send(taking(10, lemon)) fails e
      and e.message == "Customers have been promised 3 Lemon Drizzle, which leaves 9 to take off."
    admin.send(taking(9, lemon))
    expect baking(admin) == [24, 3] and contents(admin) == [(3, 3)]
  })
}

test "a counts form that was opened earlier is refused, and a restart keeps the count"
    with scenarios {
  play(() => {
    (admin, _) = two_trays()
    opened = admin.send(Server.days.plan(tuesday))
    for gone in [3, 4] { admin.send(taking(gone, glazed)) }
    change = Edit.of(opened, plan_with([(glazed, 24), (lemon, 14)]))
    expect admin.send(Server.days.update(tuesday, change)) fails e and e.code == "changed_elsewhere"
    kill()
    start([])
    expect baking(admin) == [17, 12]
  })
}

test "two people take some off at once, and both count unless there aren't enough" with scenarios {
  play(() => {
    staff = [two_trays().0, invited("sam", :staff).0]
    (gone, accepted, left) = each((5, 2, 2), (7, 1, 5))
    simulate(only: [], () => {
      replies = tasks.map_index(2, i => staff[i].post_call(taking(gone, lemon)))
      expect replies.count(reply => reply.status() == 200) == accepted
      expect baking(staff[0]) == [24, left]
    })
  })
}

test "taking off races an order for the same doughnuts, and exactly one wins" with scenarios {
  play(() => {
    (admin, ann) = two_trays()
    simulate(only: [], () => {
      replies = tasks.map_index(2, i => if i == 0 {
        ann.post_call(ordering("Ann", six([lemon])))
      } else {
        admin.post_call(taking(12, lemon))
      })

      expect (replies[0].status(), replies[1].status(), left_on_menu(ann, lemon)) is (
        200,
        400,
        some(11),
      ) | (400, 200, none)
    })
  })
}
