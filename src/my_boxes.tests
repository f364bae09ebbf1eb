import test_tabs { css }
import server/scenarios { wait }
import ../share/wishes { Wishes }
import ./account { joined }
import ./helpers {
  cancel_box, close_now, confirm_fill, details, glazed, jam, labeled_shop, lemon, maple, marking,
  open_shop, ordering, set_counts, six, tuesday, two_days,
}
import ./main { play }
import ./people { invited }

test "a customer sees only their own box, and canceling it frees its must-haves"
    with scenarios, test_tabs {
  play(() => {
    (_, ann, bo) = (open_shop(), joined("ann"), joined("bo"))
    _ = bo.send(ordering("Bo", six()))
    _ = ann.send(ordering("Ann", six([maple, jam, maple], nevers: [lemon])))
    tab = ann.open_tab("/boxes")
    expect tab.texts(css("article hgroup p")) == ["Box 2 · Half dozen for Ann"]
    expect tab.texts(css(".line")) == ["2 × Maple Pecan", "1 × Raspberry Jam", "3 × Baker's choice"]
    expect tab.is_visible("Never: Lemon Drizzle")
    expect tab.count(css(".carton .icing-maple")) == 2 and tab.count(css(".carton .open")) == 3

    tab.click("Cancel box 2")
    tab.click("Cancel the box")
    expect tab.has_text(css(".empty"), "You have no boxes coming.")
    _ = bo.send(ordering("Bo", six([maple, maple])))
  })
}

test "a box is upcoming until its pickup day is over" with scenarios {
  play(() => {
    (_, ann) = (open_shop(), joined("ann"))
    _ = ann.send(ordering("Ann", six()))
    wait(38h)
    expect ann.send(Server.my_boxes.list()).upcoming.size == 1
    wait(1h)
    boxes = ann.send(Server.my_boxes.list())
    expect boxes.upcoming.is_empty() and boxes.past.size == 1
  })
}

test "a customer can still read why a box was canceled once its day is over"
    with scenarios, test_tabs {
  play(() => {
    (admin, ann) = (open_shop(), joined("ann"))
    number = ann.send(ordering("Ann", six()))
    wait(48h)
    cancel_box(admin, tuesday, number, "Nobody came for it.")
    tab = ann.open_tab("/boxes")
    expect tab.is_visible("The shop canceled box 1 for Tuesday, Mar 2: Nobody came for it.")
    expect tab.is_visible("Earlier boxes") and tab.count(css(".alert")) == 1
  })
}

test "the earlier boxes are the last twelve, counting those that were canceled" with scenarios {
  play(() => {
    admin = open_shop()
    set_counts(admin, [(glazed, 99)])
    for _ in 0..14 { _ = admin.send(ordering("By phone", six())) }
    for number in [1, 13] { cancel_box(admin, tuesday, number, "They phoned.") }
    wait(48h)
    boxes = admin.send(Server.my_boxes.list())
    expect boxes.canceled.map(box => box.number) == [13]
    expect boxes.past.map(box => box.number) == [14, 12, 11, 10, 9, 8, 7, 6, 5, 4, 3]
  })
}

test "someone who is no longer staff keeps their phone orders" with scenarios, test_tabs {
  play(() => {
    ((admin, _), (sam, sam_id)) = (two_days(), invited("sam", :staff))
    for caller in ["Cy", "Di"] { _ = sam.send(ordering(caller, six(avoids: [:tree_nuts]))) }
    admin.send(Server.people.set_role(sam_id, :customer))
    tab = sam.open_tab("/boxes")
    expect tab.texts(css("article hgroup p"))
      == ["Box 1 · Half dozen for Cy", "Box 2 · Half dozen for Di"]

    for label in ["Cancel box 1", "Cancel the box"] { tab.click(label) }
    for label in ["Change box 2", "tree nuts", "egg", "Save changes"] { tab.click(label) }
    expect details(admin).boxes.map(box => (box.number, box.wishes)) == [(2, six(avoids: [:egg]))]
  })
}

test "a box that later must-haves have emptied is ready for pickup, with every space flagged"
    with scenarios, test_tabs {
  play(() => {
    (admin, ann) = labeled_shop([(glazed, 12), (maple, 24)])
    _ = ann.send(ordering("Ann", Wishes { avoids: [:tree_nuts] }))
    _ = joined("bo").send(ordering("Bo", Wishes { must_haves: List.filled(12, Text(glazed)) }))
    close_now(admin)
    confirm_fill(admin)
    admin.send(marking(admin, 1, :packed))
    tab = ann.open_tab("/boxes")
    expect tab.is_visible("Ready for pickup") and tab.is_visible("12 spaces couldn't be filled")
  })
}
