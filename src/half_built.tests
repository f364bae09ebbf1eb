// The nevers and allergens of a box that's left half built, while others are saved.
import calls { Edit, Seen }
import test_tabs { BrowserTab, css }
import server/scenarios { TestClient, wait }
import ../share/wishes { OrderForm, Wishes }
import ./avoiding { labeled_shop }
import ./bake { six }
import ./days { NewDay, glazed, lemon, maple, plan_with, tuesday }
import ./main { play }
import ./orders { ordering }
import ./review { close_now, details }

const tuesdays_form: Str = "/order/2027-03-02"
const wednesdays_form: Str = "/order/2027-03-03"

// Posts the same menu for Tuesday and Wednesday. Returns the admin and Ann.
fn two_days() -> (TestClient, TestClient) {
  (admin, ann) = labeled_shop([(glazed, 24), (lemon, 12), (maple, 12)])
  plan = plan_with([(glazed, 24), (lemon, 12), (maple, 12)])
  _ = admin.send(Server.days.post(NewDay { day: tuesday.with_day(3), plan }))
  (admin, ann)
}

// Has her next order start with these nevers and allergens.
fn remember(customer: TestClient, wishes: Wishes) {
  (day, form) = (tuesday.with_day(3), OrderForm { wishes, name: "ann" })
  number = customer.send(Server.orders.place(day, form))
  saved = customer.send(Server.orders.saved_form(day, number))
  customer.send(Server.orders.withdraw(day, number, Seen.of(saved)))
}

fn summary(tab: BrowserTab) -> List<Text> { tab.texts(css(".line, .avoids, .nevers")) }

test "a half-built box gains the allergen and the never of a later order"
    with scenarios, test_tabs {
  play(() => {
    (admin, ann) = two_days()
    tab = ann.open_tab(tuesdays_form)
    tab.click("One more {glazed}")
    stays_open = each(false, true)
    if stays_open { tab.hide() } else { tab.click("Menu") }

    other = ann.open_tab(wednesdays_form)
    for label in ["tree nuts", "Never {lemon}", "Place order"] { other.click(label) }
    if stays_open {
      tab.show()
    } else {
      tab.visit(tuesdays_form)
      tab.click("Continue here")
    }

    expect summary(tab)
      == ["1 × Honey Glazed", "11 × Baker's choice", "Never: Lemon Drizzle", "Avoids: tree nuts"]
    tab.click("Place order")
    close_now(admin)
    box = details(admin).boxes[0]
    expect box.wishes.must_haves + box.surprises == List.filled(12, Text(glazed))
    expect ann.send(Server.orders.blank_form()).wishes
      == Wishes { nevers: [lemon], avoids: [:tree_nuts] }
  })
}

test "what she takes off a half-built box stays off, and so does a must-have that's ruled out"
    with scenarios, test_tabs {
  play(() => {
    (_, ann) = two_days()
    remember(ann, six(avoids: [:soy]))
    tab = ann.open_tab(tuesdays_form)
    for label in ["soy", "egg", "One more {maple}", "One more {maple}", "Menu"] { tab.click(label) }
    tab.visit(wednesdays_form)
    for label in ["tree nuts", "Place order"] { tab.click(label) }

    tab.visit(tuesdays_form)
    tab.click("Continue here")
    expect summary(tab) == ["12 × Baker's choice", "Avoids: tree nuts, egg"]
    tab.click("tree nuts")
    tab.reload()
    expect summary(tab) == ["12 × Baker's choice", "Avoids: egg"]
    tab.click("Place order")
    expect ann.send(Server.orders.saved_form(tuesday, 1)).wishes == Wishes { avoids: [:egg] }
  })
}

test "a box gains them even if it's ordered before its page has heard" with scenarios, test_tabs {
  play(() => {
    (_, ann) = two_days()
    tab = ann.open_tab(tuesdays_form)
    for flavor in [glazed, lemon, maple] { tab.click("One more {flavor}") }
    tab.set_network(:late_request(1s))
    tab.click("Place order")
    remember(ann, six(nevers: [lemon], avoids: [:tree_nuts]))
    wait(5s)
    expect ann.send(Server.orders.saved_form(tuesday, 1)).wishes
      == Wishes { must_haves: [glazed], nevers: [lemon], avoids: [:tree_nuts] }
  })
}

test "a half-changed box keeps what she saved for it on another device" with scenarios, test_tabs {
  play(() => {
    (_, ann) = two_days()
    (clicks, elsewhere, both) = each(
      (["soy", "milk"], six(avoids: [:egg, :soy]), six(avoids: [:milk, :egg])),
      (["soy", "Never Lemon Drizzle"], six(nevers: [maple]), six(nevers: [lemon, maple])),
    )
    _ = ann.send(ordering("ann", six(avoids: [:soy])))
    tab = ann.open_tab("/boxes/2027-03-02/1")
    for label in clicks { tab.click(label) }
    is_left = each(false, true)
    if is_left { tab.click("Menu") }

    was = ann.send(Server.orders.saved_form(tuesday, 1))
    change = Edit.of(was, OrderForm { ..was, wishes: elsewhere })
    _ = ann.send(Server.orders.change(tuesday, 1, change))
    wait(5s)
    if is_left { tab.visit("/boxes/2027-03-02/1") }
    for label in ["Save changes", "Keep mine", "Save changes"] { tab.click(label) }
    expect ann.send(Server.orders.saved_form(tuesday, 1)).wishes == both
  })
}
