// Saving a day's counts or cutoff once its orders have closed.
import calls { Seen }
import test_tabs { css }
import server/scenarios { TestClient, wait }
import ./bake { six }
import ./days { glazed, jam, lemon, tuesday }
import ./main { play }
import ./orders { ordering }
import ./people { invited }
import ./review { close_now, details, two_orders }

const plan_form: Str = "/kitchen/2027-03-02/plan"

// Swaps one of Ann's surprises for the other flavor that she accepts.
fn swap_one(staff: TestClient) {
  surprises = details(staff).boxes[0].surprises
  (given, taken) = if surprises.has(jam) { (jam, glazed) } else { (glazed, jam) }
  staff.send(Server.review.swap(tuesday, 1, Seen.of(surprises), given, taken))
}

test "a new cutoff asks before it drops a fill that was made while the form was open"
    with scenarios, test_tabs {
  play(() => {
    (admin, ann, _) = two_orders()
    tab = invited("sam", :staff).0.open_tab(plan_form)
    close_now(admin)
    swap_one(admin)
    swapped = details(admin)
    wait(5s)
    tab.type("Cutoff time", "17:00")
    tab.click("Save")
    expect details(admin) == swapped
    expect tab.has_text(css("dialog"), "The fill is dropped, with any swaps, and orders open again")
    tab.click("Don't save")
    expect details(admin) == swapped and tab.value("Cutoff time") == "17:00"

    for label in ["Save", "Save and open orders"] { tab.click(label) }
    expect tab.is_visible("Taking orders") and tab.is_visible("Cutoff: Mon, Mar 1 at 5:00 PM")
    tab.close()
    expect ann.send(ordering("Ann", six())) == 3
    wait(8h)
    expect ann.send(ordering("Ann", six())) fails e and e.message.contains("have closed")
  })
}

test "new counts are refused if a swap is made while the question is up, and can then be saved"
    with scenarios, test_tabs {
  play(() => {
    (admin, _, _) = two_orders()
    close_now(admin)
    tab = invited("sam", :staff).0.open_tab(plan_form)
    tab.type(lemon, "7")
    tab.click("Save")
    expect tab.is_visible("The unpacked boxes are filled afresh, and any swaps in them are lost.")
    swap_one(admin)
    swapped = details(admin)
    wait(each(0s, 5s))  // The page may have heard of the swap by then, or not.
    tab.click("Save and fill afresh")
    expect tab.has_text(css(".form-error"), "so nothing was saved")
    expect details(admin) == swapped and tab.value(lemon) == "7"

    for label in ["Save", "Save and fill afresh"] { tab.click(label) }
    expect tab.texts(css("dd")) == ["2", "12 of 38", "0"]
    expect details(admin).boxes[0].surprises == [glazed, glazed, jam, jam]
  })
}

test "a save that arrives after the day has closed is refused" with scenarios, test_tabs {
  play(() => {
    (admin, _, _) = two_orders()
    tab = invited("sam", :staff).0.open_tab(plan_form)
    tab.type("Cutoff time", "17:00")
    tab.set_network(:late_request(2s))
    tab.click("Save")
    close_now(admin)
    closed = details(admin)
    tab.set_network(:ok)
    wait(10s)
    expect details(admin) == closed
    expect tab.has_text(css(".form-error"), "so nothing was saved")
    for label in ["Save", "Save and open orders"] { tab.click(label) }
    expect tab.is_visible("Taking orders")
  })
}

test "while orders are open nothing is asked, and an order doesn't make the form stale"
    with scenarios, test_tabs {
  play(() => {
    (admin, ann, _) = two_orders()
    tab = admin.open_tab(plan_form)
    tab.type(lemon, "7")
    tab.type("Cutoff time", "17:00")
    _ = ann.send(ordering("Ann", six([jam])))
    wait(each(0s, 5s))
    tab.click("Save")
    expect tab.texts(css("dd")) == ["3", "18 of 38"]
  })
}
