// A scene starts on Monday 2027-03-01, just after 09:00 UTC.
import server/scenarios { TestClient }
import ./account { signed_in }
import ./main { play }
import ./flavors

pub const tuesday = Date { year: 2027, month: 3, day: 2 }
pub const glazed: Str = "Honey Glazed"
pub const jam: Str = "Raspberry Jam"
pub const lemon: Str = "Lemon Drizzle"
pub const maple: Str = "Maple Pecan"

pub fn plan_with(counts: [(Str, Count)]) -> Plan {
  Plan { cutoff: usual_cutoff, batches: counts.map(((flavor, count)) => Batch { flavor, count }) }
}

// Posts a small menu for Tuesday, whose cutoff is in nine hours. Returns the admin.
pub fn open_shop() -> TestClient {
  admin = signed_in("admin")
  admin.send(Server.flavors.add_classics())
  small_menu = plan_with([(glazed, 20), (jam, 9), (lemon, 3), (maple, 2)])
  _ = admin.send(Server.days.post(NewDay { day: tuesday, plan: small_menu }))
  admin
}

pub fn set_counts(staff: TestClient, counts: [(Str, Count)]) {
  was = staff.send(Server.days.plan(tuesday))
  edited = Plan { ..was, batches: plan_with(counts).batches }
  _ = staff.send(Server.days.update(tuesday, Edit.of(was, edited)))
}

test "a day is refused if it's posted, past, empty or has an unknown flavor" with scenarios {
  play(() => {
    admin = open_shop()
    mistakes: [(Int, Str, Count, Str)] = [
      (2, glazed, 12, "already been posted"),
      (1, glazed, 12, "cutoff has already passed"),
      (3, glazed, 0, "at least one flavor"),
      (3, "Tuna", 12, "doesn't make Tuna"),
    ]
    for (date, flavor, count, reason) in mistakes {
      new = NewDay { day: tuesday.with_day(date), plan: plan_with([(flavor, count)]) }
      expect admin.send(Server.days.post(new)) fails e and e.message.contains(reason)
    }
  })
}

test "the next day is suggested with the last one's counts" with scenarios {
  play(() => {
    admin = open_shop()
    expect admin.send(Server.days.suggestion())
      == NewDay { day: tuesday.with_day(3), plan: admin.send(Server.days.plan(tuesday)) }
  })
}

test "a form that's out of date doesn't undo someone else's counts" with scenarios {
  play(() => {
    admin = open_shop()
    stale = Edit.of(admin.send(Server.days.plan(tuesday)), plan_with([(glazed, 5)]))
    set_counts(admin, [(glazed, 48)])
    expect admin.send(Server.days.update(tuesday, stale)) fails e and e.code == "changed_elsewhere"
  })
}
