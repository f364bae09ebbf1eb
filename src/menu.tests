import test_tabs { css, open_tab }
import server/scenarios { becomes_true }
import ../share/wishes { Wishes }
import ./helpers { friday, jam, maple, new_box_form, open_shop, ordering, post_day, six }
import ./main { play }

test "a visitor watches the menu appear, run down and sell out" with scenarios, test_tabs {
  play(() => {
    tab = open_tab("/")
    expect tab.has_text(css(".empty"), "We aren't taking orders right now.")
    admin = open_shop()
    _ = admin.send(ordering("Ann", six([maple, maple, jam])))
    left: List<Text> = ["20 left", "Only 3 left", "All reserved", "8 left"]
    expect becomes_true(10s, () => tab.texts(css(".flavor .badge")) == left)
    expect tab.texts(css(".flavor h3")) == ["Honey Glazed", "Lemon Drizzle", maple, jam]
    expect tab.has_text(css("hgroup"), "on Mon, Mar 1 at 6:00 PM") and tab.is_visible("Order a box")

    for _ in 0..2 { _ = admin.send(ordering("Bo", Wishes { size: :dozen })) }
    expect becomes_true(10s, () => tab.is_visible("Sold out")) and not tab.is_visible("Order a box")
  })
}

test "with several days posted, the soonest is shown first" with scenarios, test_tabs {
  play(() => {
    post_day(open_shop(), friday, [(jam, 12)])
    tab = open_tab("/")
    expect tab.attribute("Order a box", "href") == new_box_form
    tab.click("Friday, Mar 5")
    expect tab.attribute("Order a box", "href") == "/order/{friday}"
    expect tab.texts(css(".flavor h3")) == [jam]
  })
}
