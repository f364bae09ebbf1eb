import test_tabs { css, open_tab }
import server/scenarios { TestClient, becomes_true }
import ./account { joined, signed_in }
import ./days { NewDay, glazed, open_shop, plan_with, tuesday }
import ./main { play }
import ./people { invited }

test "an admin names the shop, and a visitor's page follows" with scenarios, test_tabs {
  play(() => {
    (visitor, office) = (open_tab("/"), signed_in("admin").open_tab("/"))
    office.click("Account menu")
    office.click("Shop settings")
    office.type("Shop name", "Hole Foods")
    office.type("Time zone", "chicago")
    office.press("enter")
    office.click("Save settings")
    expect becomes_true(10s, () => visitor.texts(css(".brand")) == ["Hole Foods"])
    office.reload()
    expect office.value("Time zone") == "America/Chicago"
  })
}

test "only an admin changes the settings, and only to a real time zone" with scenarios {
  play(() => {
    admin = signed_in("admin")
    was = admin.send(Server.shop.details())
    renaming = Server.shop.update(Edit.of(was, ShopDetails { ..was, name: "Mine" }))
    for other in [joined("ann"), invited("sam", :staff).0] {
      expect other.send(renaming) fails e and e.kind is :forbidden
    }

    moving = Server.shop.update(Edit.of(was, ShopDetails { ..was, time_zone: "Mars/Olympus" }))
    expect admin.send(moving) fails e and e.message == "Choose a time zone from the list."
  })
}

fn move_to(admin: TestClient, time_zone: Str) {
  was = admin.send(Server.shop.details())
  _ = admin.send(Server.shop.update(Edit.of(was, ShopDetails { ..was, time_zone })))
}

fn set_cutoff(staff: TestClient, days_before: Int, hour: Int) {
  was = staff.send(Server.days.plan(tuesday))
  var edited = copy was
  (edited.cutoff.days_before, edited.cutoff.time.hour) = (days_before, hour)
  _ = staff.send(Server.days.update(tuesday, Edit.of(was, edited)))
}

test "a new time zone can't leave a day taking orders after its pickup" with scenarios {
  play(() => {
    admin = open_shop()
    set_cutoff(admin, 0, 18)  // That's 5 AM on Wednesday in Sydney.
    expect move_to(admin, "Australia/Sydney") fails e and e.message.contains("2027-03-02")
    set_cutoff(admin, 0, 7)
    expect move_to(admin, "Australia/Sydney") succeeds
  })
}
