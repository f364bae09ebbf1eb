// Correcting a label, and the boxes that it puts on hold.
import calls { Seen }
import tasks
import test_tabs { BrowserTab, css }
import server/scenarios { TestClient, wait }
import ../share/order_form { OrderForm }
import ../share/wishes { Progress, Wishes }
import ./account { joined }
import ./helpers {
  close_now, confirm_fill, details, glazed, kitchen_day, labeled_shop, left_on_menu, lemon, marking,
  ordering, post_day, relabeling, seen_box, set_label, six, tuesday, wednesday,
}
import ./main { play }
import ./orders
import ./packing
import ./review

const egg_hold: Str = "On hold: Lemon Drizzle contains egg."

// Ann orders a half dozen that avoids egg. Returns the admin and Ann.
fn eggless_order(must_haves: List<Text>) -> (TestClient, TestClient) {
  (admin, ann) = labeled_shop([(glazed, 24), (lemon, 12)])
  _ = ann.send(ordering("Ann", six(must_haves, avoids: [:egg])))
  (admin, ann)
}

fn add_egg(staff: TestClient) { set_label(staff, lemon, some([:egg, :wheat])) }

// Adds it on the page, and returns a line for each box that's then shown.
fn add_egg_by_hand(staff: TestClient) -> List<Text> {
  tab = staff.open_tab("/flavors")
  for label in ["Edit {lemon}", "egg", "Save"] { tab.click(label) }
  rows = listed_boxes(tab)
  tab.click("Done")
  expect tab.count(css("dialog")) == 0
  tab.close()
  rows
}

fn listed_boxes(tab: BrowserTab) -> List<Text> {
  tab.texts(css("dialog td")).chunks(4).map(row => row.join(" | "))
}

test "a clashing must-have stays reserved and on hold, until its customer takes it off"
    with scenarios, test_tabs {
  play(() => {
    (admin, ann) = eggless_order([lemon, lemon])
    expect add_egg_by_hand(admin) == ["Tuesday, Mar 2 | 1 | Ann | On hold"]
    (tab, phone) = (admin.open_tab("/kitchen"), ann.open_tab("/boxes"))
    expect tab.texts(css("td .badge")) == ["Taking orders", "1 on hold"]
    tab.click("Tuesday, Mar 2")
    expect tab.texts(css(".is-held .cause")) == [egg_hold]
    expect tab.has_text(css(".remedy"), "The customer can change the box until the cutoff.")
    expect phone.texts(css(".cause")) == [egg_hold]
      and phone.texts(css("article .badge")) == ["On hold"]
    expect left_on_menu(ann, lemon) == 10

    phone.click("Change box 1")
    expect phone.is_visible("Lemon Drizzle contains egg, so take it out.")
    phone.click("Save changes")
    expect phone.is_visible("Lemon Drizzle contains egg, which this box avoids.")
    for label in ["One less {lemon}", "One less {lemon}", "Save changes"] { phone.click(label) }
    expect phone.texts(css("article .badge")) == ["Ordered"] and phone.count(css(".hold")) == 0
    expect details(admin).summary.held == 0 and left_on_menu(ann, lemon) == 12
    close_now(admin)
    expect details(admin).boxes[0].surprises == List.filled(6, Text(glazed))
  })
}

test "a clashing must-have doesn't stop the fill, and can be packed if the label was a mistake"
    with scenarios, test_tabs {
  play(() => {
    (admin, _) = eggless_order([lemon, lemon])
    add_egg(admin)
    _ = joined("bo").send(ordering("Bo", six()))
    close_now(admin)
    tab = admin.open_tab(kitchen_day)
    expect tab.texts(css("#box-1 .line")) == ["4 × Honey Glazed", "2 × Lemon Drizzle"]
    expect tab.texts(css("#box-2 .line")) == ["3 × Honey Glazed", "3 × Lemon Drizzle"]
    for label in ["Confirm the fill", "Mark box 2 packed", "On hold"] { tab.click(label) }
    expect tab.texts(css("article h3")) == ["Ann"] and tab.is_disabled("Mark box 1 packed")
    expect tab.is_visible("A must-have clashes and orders have closed, so cancel this box.")
    expect admin.send(marking(admin, 1, :packed)) fails e and e.message.contains("on hold")

    set_label(admin, lemon, some([:wheat]))
    wait(5s)
    expect tab.is_visible("No boxes match.")
    tab.click("All")
    expect tab.count(css(".hold")) == 0
    tab.click("Mark box 1 packed")
    expect details(admin).summary.packed == 2
  })
}

test "a hidden surprise that clashes stops the confirming, and its customer isn't told"
    with scenarios, test_tabs {
  play(() => {
    (admin, ann) = eggless_order([])
    close_now(admin)
    earlier = details(admin)
    add_egg(admin)
    expect admin.send(Server.review.confirm(tuesday, Seen.of(earlier.fingerprint))) fails e
      and e.message.contains("a surprise that clashes")

    (tab, phone) = (admin.open_tab(kitchen_day), ann.open_tab("/boxes"))
    expect tab.texts(css(".line")) == ["3 × Honey Glazed", "3 × Lemon Drizzle"]
    expect tab.texts(css("dt")).last() == "On hold" and tab.texts(css("dd")).last() == "1"
    expect tab.is_visible("Swap what clashes, or fill again.")
      and tab.is_disabled("Confirm the fill")
    expect tab.has_text(css(".step"), "This fill can't be confirmed")
    expect phone.is_visible("The baker is choosing") and phone.count(css(".hold")) == 0

    for label in ["Fill again", "Start over", "Confirm the fill"] { tab.click(label) }
    expect tab.is_visible("The fill is confirmed")
      and tab.texts(css(".line")) == ["6 × Honey Glazed"]
  })
}

test "a packed box is held and filled again, and one that was handed over is left alone"
    with scenarios, test_tabs {
  play(() => {
    (admin, ann) = eggless_order([])
    bo = joined("bo")
    _ = bo.send(ordering("Bo", six(avoids: [:egg])))
    close_now(admin)
    confirm_fill(admin)
    for number in [1, 2] { admin.send(marking(admin, number, :packed)) }
    admin.send(marking(admin, 2, :collected))
    (earlier, stale) = (details(admin), marking(admin, 1, :collected))
    expect add_egg_by_hand(admin)
      == ["Tuesday, Mar 2 | 1 | Ann | On hold", "Tuesday, Mar 2 | 2 | Bo | Handed over"]
    expect admin.send(stale) fails e and e.message.contains("on hold")
    expect admin.send(marking(admin, 1, :collected)) fails e and e.message.contains("on hold")

    (tab, phone) = (admin.open_tab(kitchen_day), ann.open_tab("/boxes"))
    expect tab.texts(css(".is-held h3")) == ["Ann"] and tab.is_disabled("Hand over box 1")
    expect phone.texts(css(".cause")) == [egg_hold]
      and phone.texts(css("article .badge")) == ["On hold"]
    expect bo.open_tab("/boxes").texts(css("article .badge")) == ["Picked up"]

    steps: [(Str, List<Text>)] = [
      ("Undo its packing, reopen", ["Reopen the fill", "Reopen"]),
      ("Confirm the fill, undo this box's packing", ["Confirm the fill", "Undo packing box 1"]),
      ("Reopen the fill, and then", ["Reopen the fill", "Reopen"]),
      ("Swap what clashes", ["Fill again", "Start over", "Confirm the fill"]),
    ]
    for (remedy, buttons) in steps {
      expect tab.has_text(css(".remedy"), remedy)
      for button in buttons { tab.click(button) }
    }

    wait(5s)
    expect phone.texts(css(".line")) == ["6 × Honey Glazed"] and phone.count(css(".hold")) == 0
    expect tab.texts(css("#box-2 .line")) == ["3 × Honey Glazed", "3 × Lemon Drizzle"]
    expect details(admin).boxes[1] == earlier.boxes[1]
  })
}

// Ann's box has 3 of each flavor, and she has picked it up.
fn picked_up(must_haves: List<Text>) -> (TestClient, TestClient) {
  (admin, ann) = eggless_order(must_haves)
  close_now(admin)
  confirm_fill(admin)
  for progress in [Progress.packed, :collected] { admin.send(marking(admin, 1, progress)) }
  (admin, ann)
}

test "My boxes warns of a clash in a box that's been picked up, until its day is over"
    with scenarios, test_tabs {
  play(() => {
    (admin, ann) = picked_up(List.filled(each(0, 3), Text(lemon)))
    phone = ann.open_tab("/boxes")
    expect phone.texts(css(".line")) == ["3 × Honey Glazed", "3 × Lemon Drizzle"]
    expect phone.count(css(".alert")) == 0
    add_egg(admin)
    wait(5s)
    expect phone.texts(css(".cause")) == ["Allergen warning: Lemon Drizzle contains egg."]
    expect phone.texts(css("article .badge")) == ["Picked up"] and details(admin).summary.held == 0

    set_label(admin, lemon, some([:wheat]))
    wait(5s)
    expect phone.count(css(".alert")) == 0
    phone.close()

    add_egg(admin)
    wait(38h + 55m)
    late = ann.open_tab("/boxes")
    expect late.count(css(".clash-warning")) == 1
    wait(5m)
    expect late.is_visible("Earlier boxes") and late.count(css(".alert")) == 0
  })
}

test "undoing a pickup turns its warning into a hold" with scenarios, test_tabs {
  play(() => {
    (admin, ann) = picked_up([])
    add_egg(admin)
    set_label(admin, glazed, none)
    phone = ann.open_tab("/boxes")
    expect phone.texts(css(".cause")) == [
      "Allergen warning: Honey Glazed isn't labeled, so it counts as containing egg.",
      "Allergen warning: Lemon Drizzle contains egg.",
    ]

    admin.open_tab(kitchen_day).click("Undo pickup of box 1")
    wait(5s)
    expect phone.texts(css("article .badge")) == ["On hold"]
    expect phone.count(css(".clash-warning")) == 0 and details(admin).summary.held == 1
  })
}

test "staff are shown the boxes from today on that hold the flavor and clash with it"
    with scenarios, test_tabs {
  play(() => {
    (admin, _) = eggless_order([lemon])
    orders: [(Text, Wishes)] = [
      ("No lemon", six([glazed], nevers: [lemon], avoids: [:egg])),
      ("Eats egg", six([lemon], avoids: [:soy])),
      ("Cy", six([lemon, lemon], avoids: [:soy, :egg])),
    ]
    for day in [tuesday.with_day(9), wednesday] {
      post_day(admin, day, [(glazed, 48), (lemon, 12)])
      for (name, wishes) in orders {
        _ = admin.send(Server.orders.place(day, OrderForm { wishes, name }))
      }
    }

    wait(48h)
    expect add_egg_by_hand(admin)
      == ["Wednesday, Mar 3 | 3 | Cy | On hold", "Tuesday, Mar 9 | 3 | Cy | On hold"]
    expect details(admin).summary.held == 1  // The correction applies to yesterday too.
  })
}

test "a long list of boxes has more pages" with scenarios, test_tabs {
  play(() => {
    (admin, _) = labeled_shop([(lemon, 200)])
    for _ in 0..26 {
      _ = admin.send(ordering("By phone", six([lemon], avoids: [:egg])))
    }

    tab = admin.open_tab("/flavors")
    for label in ["Edit {lemon}", "egg", "Save"] { tab.click(label) }
    expect tab.is_visible("Lemon Drizzle clashes in 26 boxes") and listed_boxes(tab).size == 25
    tab.click("Next page")
    expect listed_boxes(tab) == ["Tuesday, Mar 2 | 26 | By phone | On hold"]
  })
}

test "staff are shown the boxes even if the save is slow, and they've closed its dialog"
    with scenarios, test_tabs {
  play(() => {
    tab = eggless_order([lemon]).0.open_tab("/flavors")
    for label in ["Edit {lemon}", "egg"] { tab.click(label) }
    tab.set_network(each(:lost_reply(1), :late_request(5s)))
    tab.click("Save")
    tab.press("escape")
    wait(30s)
    expect listed_boxes(tab) == ["Tuesday, Mar 2 | 1 | Ann | On hold"]
  })
}

test "a kitchen screen that was already open can undo a held box's packing"
    with scenarios, test_tabs {
  play(() => {
    (admin, _) = eggless_order([])
    close_now(admin)
    confirm_fill(admin)
    tab = admin.open_tab(kitchen_day)
    tab.click("Mark box 1 packed")
    add_egg(admin)
    wait(each(0s, 5s))  // The page may have heard of the correction by then, or not.
    tab.click("Undo packing box 1")
    expect details(admin).summary.packed == 0 and tab.texts(css(".cause")) == [egg_hold]
  })
}

test "a box isn't canceled for a hold that has just been cleared" with scenarios {
  play(() => {
    (admin, _) = eggless_order([lemon])
    add_egg(admin)
    canceling = Server.packing.cancel(tuesday, seen_box(admin, 1), "It has egg.")
    set_label(admin, lemon, some([:wheat]))
    expect admin.send(canceling) fails e and e.code == "changed_elsewhere"
    add_egg(admin)
    admin.send(canceling)
    expect details(admin).boxes.is_empty()
  })
}

test "an order races a correction, and is either refused or on hold" with scenarios {
  play(() => {
    (admin, ann) = labeled_shop([(glazed, 24), (lemon, 12)])
    correcting = relabeling(admin, lemon, some([:egg]))
    simulate(only: [], () => {
      replies = tasks.map_index(2, i => if i == 0 {
        ann.post_call(ordering("Ann", six([lemon], avoids: [:egg])))
      } else {
        admin.post_call(correcting)
      })

      summary = details(admin).summary
      expect replies[1].status() == 200
      expect (replies[0].status(), summary.boxes, summary.held) is (200, 1, 1) | (400, 0, 0)
    })
  })
}
