// The counts that "Post a day" starts from.
import test_tabs
import server/scenarios { TestClient, kill, start }
import ./helpers {
  baking, friday, glazed, lemon, post_day, set_counts, set_cutoff, set_retired, suggested, taking,
  thursday, two_trays, wednesday,
}
import ./main { play }
import ./days

test "a new day starts from the counts that staff gave, and not from what's left"
    with scenarios, test_tabs {
  play(() => {
    (admin, _) = two_trays()
    admin.send(taking(15, glazed))
    admin.send(taking(12, lemon))
    tab = admin.open_tab("/kitchen/new")
    expect tab.value(glazed) == "24" and tab.value(lemon) == "12"
    tab.close()
    kill()
    start([])
    expect suggested(admin) == [(glazed, 24), (lemon, 12)]

    set_cutoff(admin, days_before: 1, hour: 17)
    expect suggested(admin) == [(glazed, 24), (lemon, 12)]

    set_counts(admin, [(glazed, 9), (lemon, 6)])
    expect suggested(admin) == [(glazed, 24), (lemon, 6)] and baking(admin) == [9, 6]
    set_retired(admin, lemon, true)
    expect suggested(admin) == [(glazed, 24)]
  })
}

test "each suggestion starts from the last day that's posted before it" with scenarios, test_tabs {
  play(() => {
    (admin, _) = two_trays()
    post_day(admin, thursday, [(glazed, 60)])
    admin.send(taking(15, glazed))
    expect admin.send(Server.days.suggestion()).day == wednesday
    expect suggested(admin) == [(glazed, 24), (lemon, 12)]

    set_counts(admin, [(glazed, 15), (lemon, 12)])
    admin.send(taking(5, glazed))
    expect suggested(admin) == [(glazed, 15), (lemon, 12)]

    admin.open_tab("/kitchen/new").click("Post this day")
    expect admin.send(Server.days.suggestion()).day == friday
    expect suggested(admin) == [(glazed, 60)]
  })
}
