// Flavors that a customer wasn't offered, and so couldn't rule out.
import calls { Seen }
import test_tabs { css }
import server/scenarios { TestClient, becomes_true }
import ../share/flavor { Flavor }
import ../share/wishes { Wishes }
import ./account { joined }
import ./helpers {
  close_now, details, glazed, kitchen_day, maple, open_shop, ordering, set_counts, set_retired, six,
  swapping, walnut,
}
import ./main { play }
import ./flavors
import ./orders

const pistachio: Str = "Pistachio"

// Ann orders a dozen with never Maple, and staff then create Walnut. Returns the admin and Ann.
fn walnut_after_anns_order() -> (TestClient, TestClient) {
  (admin, ann) = (open_shop(), joined("ann"))
  set_counts(admin, [(glazed, 24), (maple, 12)])
  _ = ann.send(ordering("Ann", Wishes { nevers: [maple] }))
  admin.send(Server.flavors.add(Flavor { name: walnut }))
  set_counts(admin, [(glazed, 24), (maple, 12), (walnut, 24)])
  (admin, ann)
}

test "a new flavor is kept out of an earlier box, and goes in a later one"
    with scenarios, test_tabs {
  play(() => {
    (admin, _) = walnut_after_anns_order()
    _ = joined("bo").send(ordering("Bo", six()))
    close_now(admin)
    tab = admin.open_tab(kitchen_day)
    expect tab.texts(css("#box-1 .line")) == ["12 × Honey Glazed"]
    expect tab.texts(css("#box-2 .line"))
      == ["2 × Honey Glazed", "2 × Maple Pecan", "2 × Walnut Crunch"]
    expect tab.texts(css("#box-1 .nevers")) == ["Never: Maple Pecan"]
    expect tab.texts(css("#box-1 .kept-out"))
      == ["Kept out: Walnut Crunch, which this customer wasn't offered"]
    expect tab.count(css("#box-2 .kept-out")) == 0

    tab.click("Swap in box 1")
    expect tab.texts(css("[name=taken] option")) == ["Honey Glazed (10 spare)"]
    expect admin.send(swapping(admin, 1, glazed, walnut)) fails e
      and e.message == "This customer wasn't offered Walnut Crunch, so it's kept out."
  })
}

test "a customer is told of a new flavor, and lets it in by saving their box unchanged"
    with scenarios, test_tabs {
  play(() => {
    (admin, ann) = walnut_after_anns_order()
    tab = ann.open_tab("/boxes")
    expect tab.has_text(css(".kept-out"), "Kept out: Walnut Crunch.")
    expect tab.has_text(css(".kept-out"), "Saving the box again lets it in")
    for label in ["Change box 1", "Save changes"] { tab.click(label) }
    expect tab.address() == "/boxes" and tab.count(css(".kept-out")) == 0

    close_now(admin)
    expect admin.open_tab(kitchen_day).texts(css(".line"))
      == ["6 × Honey Glazed", "6 × Walnut Crunch"]
  })
}

test "a customer isn't told to save again once orders have closed" with scenarios, test_tabs {
  play(() => {
    (admin, ann) = walnut_after_anns_order()
    tab = ann.open_tab("/boxes")
    expect tab.count(css(".kept-out")) == 1
    close_now(admin)
    expect becomes_true(10s, () => tab.is_visible("The baker is choosing"))
    expect tab.count(css(".kept-out")) == 0
  })
}

test "a flavor that's brought back is kept out, even if that leaves spaces flagged" with scenarios {
  play(() => {
    (admin, ann) = (open_shop(), joined("ann"))
    set_retired(admin, pistachio, true)
    set_counts(admin, [(glazed, 12)])
    _ = ann.send(ordering("Ann", Wishes {}))
    set_retired(admin, pistachio, false)
    set_counts(admin, [(glazed, 8), (pistachio, 24)])
    close_now(admin)
    short = details(admin)
    expect short.boxes[0].surprises == List.filled(8, Text(glazed))
    expect short.summary.flagged == 4 and short.remedy is some(:bake_more)
    expect ann.send(Server.orders.blank_form()).wishes.nevers.is_empty()

    // Ann could have ruled this one out, though it wasn't on the menu.
    set_counts(admin, [("Boston Cream", 4), (glazed, 8), (pistachio, 24)])
    full = details(admin)
    expect full.boxes[0].surprises
      == List.filled(4, Text("Boston Cream")) + List.filled(8, Text(glazed))
    expect full.summary.flagged == 0
  })
}
