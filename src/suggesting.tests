// The counts that "Post a day" starts from.
import test_tabs
import server/scenarios { TestClient, kill, start }
import ./helpers {
  baking, glazed, lemon, set_counts, set_cutoff, set_retired, suggested, taking, two_trays,
}
import ./main { play }

test "a new day starts from the counts that staff gave, and not from what's left"
    with scenarios, test_tabs {
  play(() => {
    (admin, _) = two_trays()
    admin.send(taking(15, glazed))
    admin.send(taking(12, lemon))
    tab = admin.open_tab("/kitchen/new")
    expect tab.value(glazed) == "24" and tab.value(lemon) == "12"
    tab.close()
    kill()
    start([])
    expect suggested(admin) == [(glazed, 24), (lemon, 12)]

    set_cutoff(admin, days_before: 1, hour: 17)
    expect suggested(admin) == [(glazed, 24), (lemon, 12)]

    set_counts(admin, [(glazed, 9), (lemon, 6)])
    expect suggested(admin) == [(glazed, 24), (lemon, 6)] and baking(admin) == [9, 6]
    set_retired(admin, lemon, true)
    expect suggested(admin) == [(glazed, 24)]
  })
}
