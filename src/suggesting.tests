// The counts that "Post a day" starts from.
import test_tabs
import server/scenarios { TestClient, kill, start }
import ./helpers {
  baking, glazed, lemon, save_plan, set_counts, set_retired, suggested, tuesday, two_trays,
}
import ./main { play }
import ./days

test "a new day starts from the counts that staff gave, and not from what's left"
    with scenarios, test_tabs {
  play(() => {
    (admin, _) = two_trays()
    admin.send(Server.days.take_off(tuesday, glazed, 15))
    admin.send(Server.days.take_off(tuesday, lemon, 12))
    tab = admin.open_tab("/kitchen/new")
    expect tab.value(glazed) == "24" and tab.value(lemon) == "12"
    tab.close()
    kill()
    start([])
    expect suggested(admin) == [(glazed, 24), (lemon, 12)]

    was = admin.send(Server.days.plan(tuesday))
    var earlier = copy was
    earlier.cutoff.time.hour = 17
    save_plan(admin, was, earlier)
    expect suggested(admin) == [(glazed, 24), (lemon, 12)]

    set_counts(admin, [(glazed, 9), (lemon, 6)])
    expect suggested(admin) == [(glazed, 24), (lemon, 6)] and baking(admin) == [9, 6]
    set_retired(admin, lemon, true)
    expect suggested(admin) == [(glazed, 24)]
  })
}
