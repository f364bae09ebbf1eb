// A counts form that's open while colleagues change the counts.
import test_tabs { BrowserTab, css }
import server/scenarios { TestClient, wait }
import ../share/flavor { Flavor }
import ./avoiding { kitchen_day }
import ./days { glazed, lemon, set_counts, tuesday }
import ./main { play }
import ./people { invited }
import ./taking_off { baking, two_trays }
import ./flavors

// Returns Sam, and Tia's form.
fn open_form() -> (TestClient, BrowserTab) {
  (two_trays().0, invited("tia", :staff).0.open_tab("{kitchen_day}/plan"))
}

fn is_refused(tab: BrowserTab) -> Bool {
  tab.texts(css(".form-error")).any(it => it.contains("has changed since you opened it"))
}

test "a form doesn't put back doughnuts that have gone, though another count has gone up"
    with scenarios, test_tabs {
  play(() => {
    (sam, tia) = open_form()
    if each(false, true) {
      set_counts(sam, [(glazed, 24), (lemon, 24)])
      sam.send(Server.days.take_off(tuesday, glazed, 7))
    } else {
      sam.send(Server.days.take_off(tuesday, glazed, 7))
      set_counts(sam, [(glazed, 17), (lemon, 24)])
    }

    wait(each(5s, 0s))  // Her page may have heard by then, or not.
    tia.type(glazed, "30")
    tia.click("Save")
    expect is_refused(tia) and baking(sam) == [17, 24]
    expect tia.value(glazed) == "30" and tia.value(lemon) == "24"
    expect tia.has_text(css(".form-error"), "Honey Glazed is now 17")

    tia.type(glazed, "23")
    tia.click("Save")
    expect tia.address() == kitchen_day and baking(sam) == [23, 24]
  })
}

test "a form is saved at once if nobody has changed a count" with scenarios, test_tabs {
  play(() => {
    (sam, tia) = open_form()
    sam.send(Server.flavors.add(Flavor { name: "Ube" }))
    wait(5s)
    tia.type(glazed, "30")
    tia.click("Save")
    expect baking(sam) == [30, 12]
  })
}
