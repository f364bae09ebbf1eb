import calls { Seen }
import test_tabs { css, open_tab }
import server/scenarios { TestClient, becomes_true }
import ./account { joined, signed_in }
import ./days { NewDay }
import ./helpers { close_now, details, open_shop, set_cutoff, tuesday }
import ./main { play }
import ./people { invited }
import ./menu
import ./review

test "an admin names the shop, and a visitor's page follows" with scenarios, test_tabs {
  play(() => {
    (visitor, office) = (open_tab("/"), signed_in("admin").open_tab("/"))
    office.click("Account menu")
    office.click("Shop settings")
    office.type("Shop name", "Hole Foods")
    office.type("Time zone", "chicago")
    office.press("enter")
    office.click("Save settings")
    expect becomes_true(10s, () => visitor.texts(css(".brand")) == ["Hole Foods"])
    office.reload()
    expect office.value("Time zone") == "America/Chicago"
  })
}

test "only an admin changes the settings, and only to a real time zone" with scenarios {
  play(() => {
    admin = signed_in("admin")
    was = admin.send(Server.shop.details())
    renaming = Server.shop.update(Edit.of(was, ShopDetails { ..was, name: "Mine" }))
    for other in [joined("ann"), invited("sam", :staff).0] {
      expect other.send(renaming) fails e and e.kind is :forbidden
    }

    moving = Server.shop.update(Edit.of(was, ShopDetails { ..was, time_zone: "Mars/Olympus" }))
    expect admin.send(moving) fails e and e.message == "Choose a time zone from the list."
  })
}

fn move_to(admin: TestClient, time_zone: Str) {
  was = admin.send(Server.shop.details())
  _ = admin.send(Server.shop.update(Edit.of(was, ShopDetails { ..was, time_zone })))
}

test "a new time zone can't leave a day taking orders after its pickup" with scenarios {
  play(() => {
    admin = open_shop()
    set_cutoff(admin, 0, 18)  // That's 5 AM on Wednesday in Sydney.
    expect move_to(admin, "Australia/Sydney") fails e and e.message.contains("2027-03-02")
    set_cutoff(admin, 0, 7)
    expect move_to(admin, "Australia/Sydney") succeeds
  })
}

table Place | zone: Str {
  honolulu  | "Pacific/Honolulu"
  chicago   | "America/Chicago"
  london    | "Europe/London"
  delhi     | "Asia/Kolkata"
  auckland  | "Pacific/Auckland"
}

type Hour = Int where 0 <= it <= 23
type ClockStep = move(Place) | set_cutoff(Hour) | close | resume

fn is_by_tuesday(cutoff: Moment, time_zone: Str) -> Bool {
  (tzdata.load(time_zone) else never).to_local(cutoff).date <= tuesday
}

test "whatever staff do, orders close by the end of their pickup day" (steps: [ClockStep; 8])
    with scenarios {
  set_time_limit(2m)
  play(() => {
    admin = open_shop()
    set_cutoff(admin, 0, 20)
    var time_zone = "UTC"
    for step in steps {
      was = details(admin)
      match step {
        :move(place)
            if was.summary.stage is :ordering
              and not is_by_tuesday(was.summary.cutoff, place.zone) => {
          expect move_to(admin, place.zone) fails e and e.kind is :invalid
        }
        :move(place) => {
          move_to(admin, place.zone)
          time_zone = place.zone
        }
        :set_cutoff(hour) => set_cutoff(admin, 0, hour)
        :close => close_now(admin)
        :resume => {
          reply = admin.post_call(Server.review.resume_orders(tuesday, Seen.of(was.fingerprint)))
          expect reply.status()
            == if is_by_tuesday(was.summary.cutoff, time_zone) { 200 } else { 400 }
        }
      }

      shown = admin.send(Server.menu.for_day(tuesday))
      expect not shown.is_open or is_by_tuesday(shown.cutoff, time_zone)
      expect admin.send(Server.days.suggestion()).plan.cutoff.days_before >= 0
    }
  })
}
