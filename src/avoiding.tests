// Boxes that avoid allergens.
import calls { Seen }
import test_tabs { css }
import server/scenarios { TestClient, wait }
import ../share/flavor { Flavor }
import ../share/order_form { OrderForm }
import ../share/wishes { Wishes }
import ./account { joined }
import ./helpers {
  close_now, confirm_fill, details, first_box_form, glazed, kitchen_day, labeled_shop, left_on_menu,
  lemon, maple, new_box_form, open_shop, ordering, post_day, set_counts, six, swapping, tuesday,
  walnut, wednesday,
}
import ./main { play }
import ./flavors
import ./orders

test "a clashing flavor is neither filled nor swapped in" with scenarios, test_tabs {
  play(() => {
    (admin, ann) = labeled_shop([(glazed, 24), (lemon, 24), (maple, 12)])
    phone = ann.open_tab(new_box_form)
    for label in ["tree nuts", "Place order"] { phone.click(label) }
    expect phone.texts(css(".avoids")) == ["Avoids: tree nuts"] and phone.count(css(".nevers")) == 0

    close_now(admin)
    tab = admin.open_tab(kitchen_day)
    expect tab.texts(css(".line")) == ["6 × Honey Glazed", "6 × Lemon Drizzle"]
    tab.click("Swap in box 1")
    expect tab.texts(css("[name=taken] option"))
      == ["Honey Glazed (18 spare)", "Lemon Drizzle (18 spare)"]
    expect admin.send(swapping(admin, 1, glazed, maple)) fails e
      and e.message == "Maple Pecan contains tree nuts, which this box avoids."

    confirm_fill(admin)
    lists = admin.open_tab(kitchen_day)
    expect lists.texts(css("#box-1 .avoids")) == ["Avoids: tree nuts"]
    expect lists.count(css(".screen-only .avoids")) == 0  // It's printed too.
  })
}

test "a customer says no nuts once, and a new flavor with nuts stays out of their next box"
    with scenarios, test_tabs {
  play(() => {
    (admin, ann) = labeled_shop([(glazed, 24), (lemon, 24), (maple, 12)])
    _ = ann.send(ordering("Ann", Wishes { avoids: [:tree_nuts] }))
    admin.send(Server.flavors.add(Flavor { name: walnut, contains: some([:tree_nuts]) }))
    post_day(admin, wednesday, [(walnut, 24), (glazed, 12)])

    phone = ann.open_tab("/order/{wednesday}")
    expect phone.is_checked("tree nuts") and phone.count(css(".nevers")) == 0
    phone.click("Place order")
    phone.close()
    wait(34h)
    expect admin.open_tab("/kitchen/{wednesday}").texts(css(".line")) == ["12 × Honey Glazed"]
  })
}

test "a phone order's allergens aren't carried to the next caller's" with scenarios {
  play(() => {
    admin = open_shop()
    _ = admin.send(ordering("By phone", six(avoids: [:egg])))
    expect admin.send(Server.orders.blank_form()).wishes == Wishes {}
  })
}

test "an unlabeled flavor clashes until it's labeled, and can then clear flags"
    with scenarios, test_tabs {
  play(() => {
    (admin, ann) = labeled_shop([(glazed, 9), ("Boston Cream", 24)])
    tab = admin.open_tab("/flavors")
    tab.click("Edit Boston Cream")
    tab.type("Description", "Custard.")
    tab.click("Save")

    phone = ann.open_tab(new_box_form)
    phone.click("peanuts")
    expect phone.is_visible("With these allergens, at least 3 spaces would stay empty.")
    phone.click("Place order")
    _ = joined("bo").send(ordering("Bo", six()))
    close_now(admin)
    short = details(admin)
    tab.visit(kitchen_day)
    expect tab.texts(css(".line")) == ["9 × Honey Glazed", "6 × Boston Cream"]
    expect short.boxes.map(box => box.flagged) == [3, 0] and tab.has_text(css(".step"), "Bake more")

    tab.visit("/flavors")
    for label in ["Edit Boston Cream", "milk", "egg", "wheat", "Save"] { tab.click(label) }
    tab.visit(kitchen_day)
    expect details(admin).boxes == short.boxes and tab.has_text(css(".step"), "Press Fill again")
    for label in ["Fill again", "Start over"] { tab.click(label) }
    expect tab.texts(css("#box-1 .line")) == ["6 × Boston Cream", "6 × Honey Glazed"]
    expect tab.texts(css("#box-2 .line")) == ["3 × Boston Cream", "3 × Honey Glazed"]
  })
}

test "ticking an allergen takes off a clashing must-have, and doesn't make it a never"
    with scenarios, test_tabs {
  play(() => {
    (_, ann) = labeled_shop([(glazed, 24), (maple, 12)])
    tab = ann.open_tab(new_box_form)
    expect tab.is_visible("Labels cover ingredients, and everything shares one kitchen.")
    for flavor in [maple, maple, glazed] { tab.click("One more {flavor}") }
    tab.click("tree nuts")
    expect tab.texts(css(".line")) == ["1 × Honey Glazed", "11 × Baker's choice"]
    expect tab.texts(css(".flavor.is-faded h3")) == [maple] and tab.is_disabled("One more {maple}")
    expect tab.texts(css(".flavor .clash")) == ["Clashes: tree nuts"]
    expect tab.count(css(".others .clash")) == 9  // All but Lemon Drizzle are unlabeled.

    for label in ["tree nuts", "One more {maple}"] { tab.click(label) }
    expect tab.is_visible("2 of 12 picked") and tab.count(css(".clash, .nevers, .avoids")) == 0

    expect ann.send(ordering("Ann", six([maple, maple], avoids: [:tree_nuts]))) fails e
      and e.message == "Maple Pecan contains tree nuts, which this box avoids."
    expect left_on_menu(ann, maple) == 12
  })
}

test "the warning about too few doughnuts counts a never that clashes only once"
    with scenarios, test_tabs {
  play(() => {
    (_, ann) = labeled_shop([(glazed, 7), (lemon, 2), (maple, 12)])
    tab = ann.open_tab(new_box_form)
    for label in ["tree nuts", "Never {maple}", "Never {lemon}"] { tab.click(label) }
    expect tab.is_visible("With these nevers and allergens, at least 5 spaces would stay empty.")
  })
}

test "a clashing flavor isn't listed as kept out" with scenarios, test_tabs {
  play(() => {
    (admin, ann) = labeled_shop([(glazed, 24)])
    _ = ann.send(ordering("Ann", Wishes { avoids: [:tree_nuts] }))
    admin.send(Server.flavors.add(Flavor { name: walnut, contains: some([:tree_nuts]) }))
    admin.send(Server.flavors.add(Flavor { name: "Fruit Ring", contains: some([]) }))
    set_counts(admin, [(glazed, 24), (walnut, 12), ("Fruit Ring", 12)])
    phone = ann.open_tab("/boxes")
    expect phone.has_text(css(".kept-out"), "Kept out: Fruit Ring.")
    expect admin.open_tab(kitchen_day).texts(css(".kept-out"))
      == ["Kept out: Fruit Ring, which this customer wasn't offered"]

    for label in ["Change box 1", "Save changes"] { phone.click(label) }
    close_now(admin)
    expect admin.open_tab(kitchen_day).texts(css(".line")) == ["6 × Fruit Ring", "6 × Honey Glazed"]
  })
}

test "allergens are saved once each, and kept in a half-built box" with scenarios, test_tabs {
  play(() => {
    (_, ann) = labeled_shop([(glazed, 24)])
    _ = ann.send(ordering("ann", six(avoids: [:soy, :egg, :soy])))
    expect ann.send(Server.orders.saved_form(tuesday, 1)).wishes.avoids == [:egg, :soy]

    tab = ann.open_tab(first_box_form)
    for label in ["soy", "milk"] { tab.click(label) }
    tab.reload()
    expect tab.is_checked("milk") and tab.is_checked("egg") and not tab.is_checked("soy")
    tab.click("Save changes")
    expect ann.send(Server.orders.saved_form(tuesday, 1))
      == OrderForm { wishes: six(avoids: [:milk, :egg]), name: "ann" }
  })
}
