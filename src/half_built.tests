// The nevers and allergens of a box that's left half built, while others are saved.
import calls { Edit, Seen }
import sim
import test_tabs { BrowserTab, css }
import server/scenarios { TestClient, wait }
import ../share/allergens { Allergen }
import ../share/order_form { OrderForm }
import ../share/wishes { Wishes }
import ./helpers {
  close_now, details, first_box_form, glazed, lemon, maple, new_box_form, ordering, post_day,
  set_label, six, thursday, tuesday, two_days, wednesday,
}
import ./main { play }
import ./people { invited }
import ./orders

// Has her next order start with these nevers and allergens.
fn remember(customer: TestClient, wishes: Wishes) {
  number = customer.send(Server.orders.place(wednesday, OrderForm { wishes, name: "ann" }))
  saved = customer.send(Server.orders.saved_form(wednesday, number))
  customer.send(Server.orders.withdraw(wednesday, number, Seen.of(saved)))
}

// Changes her box from another device, and gives her page time to hear of that.
fn save_elsewhere(customer: TestClient, wishes: Wishes) {
  was = customer.send(Server.orders.saved_form(tuesday, 1))
  _ = customer.send(Server.orders.change(tuesday, 1, Edit.of(was, OrderForm { ..was, wishes })))
  wait(5s)
}

fn summary(tab: BrowserTab) -> List<Text> { tab.texts(css(".line, .avoids, .nevers")) }

test "a half-built box gains the allergen and the never of a later order"
    with scenarios, test_tabs {
  play(() => {
    (admin, ann) = two_days()
    tab = ann.open_tab(new_box_form)
    tab.click("One more {glazed}")
    stays_open = each(false, true)
    if stays_open { tab.hide() } else { tab.click("Menu") }

    other = ann.open_tab("/order/{wednesday}")
    for label in ["tree nuts", "Never {lemon}", "Place order"] { other.click(label) }
    if stays_open {
      tab.show()
    } else {
      tab.visit(new_box_form)
      tab.click("Continue here")
    }

    expect summary(tab)
      == ["1 × Honey Glazed", "11 × Baker's choice", "Avoids: tree nuts", "Never: Lemon Drizzle"]
    tab.click("Place order")
    close_now(admin)
    box = details(admin).boxes[0]
    expect box.wishes.must_haves + box.surprises == List.filled(12, Text(glazed))
    expect ann.send(Server.orders.blank_form()).wishes
      == Wishes { nevers: [lemon], avoids: [:tree_nuts] }
  })
}

test "what she takes off a half-built box stays off, and so does a must-have that's ruled out"
    with scenarios, test_tabs {
  play(() => {
    (_, ann) = two_days()
    remember(ann, six(avoids: [:soy]))
    tab = ann.open_tab(new_box_form)
    for label in ["soy", "egg", "One more {maple}", "One more {maple}", "Menu"] { tab.click(label) }
    tab.visit("/order/{wednesday}")
    for label in ["tree nuts", "Place order"] { tab.click(label) }

    tab.visit(new_box_form)
    tab.click("Continue here")
    expect summary(tab) == ["12 × Baker's choice", "Avoids: tree nuts, egg"]
    tab.click("tree nuts")
    tab.reload()
    expect summary(tab) == ["12 × Baker's choice", "Avoids: egg"]
    tab.click("Place order")
    expect ann.send(Server.orders.saved_form(tuesday, 1)).wishes == Wishes { avoids: [:egg] }
  })
}

test "a box gains them even if it's ordered before its page has heard" with scenarios, test_tabs {
  play(() => {
    (_, ann) = two_days()
    tab = ann.open_tab(new_box_form)
    for flavor in [glazed, lemon, maple] { tab.click("One more {flavor}") }
    tab.set_network(:late_request(1s))
    tab.click("Place order")
    remember(ann, six(nevers: [lemon], avoids: [:tree_nuts]))
    wait(5s)
    expect ann.send(Server.orders.saved_form(tuesday, 1)).wishes
      == Wishes { must_haves: [glazed], nevers: [lemon], avoids: [:tree_nuts] }
  })
}

test "a half-changed box keeps what she saved for it on another device" with scenarios, test_tabs {
  play(() => {
    (_, ann) = two_days()
    (clicks, elsewhere, both) = each(
      (["soy", "milk"], six(avoids: [:egg, :soy]), six(avoids: [:milk, :egg])),
      (["soy", "Never Lemon Drizzle"], six(nevers: [maple]), six(nevers: [lemon, maple])),
    )
    _ = ann.send(ordering("ann", six(avoids: [:soy])))
    tab = ann.open_tab(first_box_form)
    for label in clicks { tab.click(label) }
    is_left = each(false, true)
    if is_left { tab.click("Menu") }

    save_elsewhere(ann, elsewhere)
    if is_left { tab.visit(first_box_form) }
    for label in ["Save changes", "Keep mine", "Save changes"] { tab.click(label) }
    expect ann.send(Server.orders.saved_form(tuesday, 1)).wishes == both
  })
}

test "a form that she hasn't touched follows her remembered ones, and doesn't become a half-built box"
    with scenarios, test_tabs {
  play(() => {
    (_, ann) = two_days()
    remember(ann, six(avoids: [:soy]))
    tab = ann.open_tab(new_box_form)
    remember(ann, six(nevers: [lemon], avoids: [:egg]))
    wait(3s)
    expect summary(tab) == ["12 × Baker's choice", "Avoids: egg", "Never: Lemon Drizzle"]
    tab.reload()
    expect not tab.is_visible("Discard")
  })
}

test "an allergen that she ticked stays, though for a while a fresh form had it too"
    with scenarios, test_tabs {
  play(() => {
    (_, ann) = two_days()
    tab = ann.open_tab(new_box_form)
    tab.click("egg")
    for remembered in [six(avoids: [:egg]), six()] {
      tab.click("Menu")
      remember(ann, remembered)
      tab.visit(new_box_form)
      if tab.is_visible("Continue here") { tab.click("Continue here") }
      expect summary(tab) == ["12 × Baker's choice", "Avoids: egg"]
    }
  })
}

test "an allergen that a box has gained stays, though a later order leaves it out"
    with scenarios, test_tabs {
  play(() => {
    (_, ann) = two_days()
    tab = ann.open_tab(new_box_form)
    tab.type("Note for the shop", "At 8")
    for allergen in [Allergen.tree_nuts, :egg] {
      tab.click("Menu")
      remember(ann, six(avoids: [allergen]))
      tab.visit(new_box_form)
      tab.click("Continue here")
    }

    expect summary(tab) == ["12 × Baker's choice", "Avoids: tree nuts, egg"]
  })
}

test "discarding a half-built box forgets what was taken off it" with scenarios, test_tabs {
  play(() => {
    (_, ann) = two_days()
    remember(ann, six(avoids: [:soy]))
    tab = ann.open_tab(new_box_form)
    for label in ["soy", "One more {glazed}"] { tab.click(label) }
    tab.reload()
    tab.click("Discard")
    expect summary(tab) == ["12 × Baker's choice", "Avoids: soy"]
  })
}

test "a must-have whose label is corrected is still hers to take out" with scenarios, test_tabs {
  play(() => {
    (admin, ann) = two_days()
    tab = ann.open_tab(new_box_form)
    for label in ["egg", "One more {lemon}"] { tab.click(label) }
    set_label(admin, lemon, some([:egg]))
    remember(ann, six(avoids: [:egg, :soy]))
    wait(3s)
    tab.click("Place order")
    expect tab.is_visible("Lemon Drizzle contains egg, which this box avoids.")
  })
}

test "of two half-built boxes, only the one where she didn't untick an allergen gains it"
    with scenarios, test_tabs {
  play(() => {
    (admin, ann) = two_days()
    post_day(admin, thursday, [(glazed, 24)])
    tab = ann.open_tab(new_box_form)
    for label in ["One more {maple}", "Menu"] { tab.click(label) }
    tab.visit("/order/{wednesday}")
    for label in ["One more {lemon}", "tree nuts", "tree nuts", "Menu"] { tab.click(label) }
    tab.visit("/order/{thursday}")
    for label in ["tree nuts", "Place order"] { tab.click(label) }

    tab.visit(new_box_form)
    tab.click("Continue here")
    expect summary(tab) == ["12 × Baker's choice", "Avoids: tree nuts"]
    tab.visit("/order/{wednesday}")
    tab.click("Continue here")
    expect summary(tab) == ["1 × Lemon Drizzle", "11 × Baker's choice"]
  })
}

test "a half-built phone order gains nothing from another caller's" with scenarios, test_tabs {
  play(() => {
    (_, sam) = (two_days(), invited("sam", :staff).0)
    tab = sam.open_tab(new_box_form)
    for label in ["One more {maple}", "Menu"] { tab.click(label) }
    tab.visit("/order/{wednesday}")
    for label in ["tree nuts", "Never {lemon}", "Place order"] { tab.click(label) }

    tab.visit(new_box_form)
    tab.click("Place order")
    expect sam.send(Server.orders.saved_form(tuesday, 1)).wishes == Wishes { must_haves: [maple] }
  })
}

test "Use theirs drops what she ticked in a half-changed box" with scenarios, test_tabs {
  play(() => {
    (_, ann) = two_days()
    _ = ann.send(ordering("ann", six(avoids: [:soy])))
    tab = ann.open_tab(first_box_form)
    tab.click("milk")
    save_elsewhere(ann, six(avoids: [:egg, :soy]))
    expect summary(tab) == ["6 × Baker's choice", "Avoids: milk, egg, soy"]

    tab.click("Save changes")
    expect tab.is_visible("Keep mine")
    for label in ["Use theirs", "Save changes"] { tab.click(label) }
    expect tab.address() == "/boxes"
    expect ann.send(Server.orders.saved_form(tuesday, 1)).wishes == six(avoids: [:egg, :soy])
  })
}

// ## Whatever she does, in any order

type Move = tick | rule_out | insist | order_another | order_another_while_away | reload

// What the box should show, written from NOTES.md. It calls an allergen or a never by its button.
data PlainForm { ticked: Set<Text>, unticked: Set<Text> = Set(), must_haves: List<Text> = [] }

fn buttons_for(wishes: Wishes) -> Set<Text> {
  Set.of(wishes.avoids.map(it => Text(it.label)) + wishes.nevers.map(it => "Never {it}"))
}

fn PlainForm.allows(self, flavor: Str) -> Bool {
  not (@ticked.has("Never {flavor}") or (flavor == maple and @ticked.has("tree nuts")))
}

fn PlainForm.tick(edit self, button: Text) {
  @ticked.add(button)
  @must_haves = @must_haves.filter(flavor => @allows(flavor))
}

fn PlainForm.press(edit self, button: Text) {
  if not @ticked.has(button) { return @tick(button) }
  _ = @ticked.swap_remove(button)
  @unticked.add(button)
}

fn drawn_remembered() -> Wishes {
  six(
    nevers: [lemon, maple].filter(_ => Sim.below(3) == 0).map(it => Text(it)),
    avoids: [Allergen.tree_nuts, :egg].filter(_ => Sim.below(3) == 0),
  )
}

test "a box has each allergen and never that it had or she has used since, unless she took it off" (
  moves: [Move; 8],
) with scenarios, test_tabs {
  set_time_limit(5m)
  play(() => {
    (ann, first) = (two_days().1, drawn_remembered())
    remember(ann, first)
    var plain = PlainForm { ticked: buttons_for(first) }
    tab = ann.open_tab(new_box_form)
    tab.type("Note for the shop", "At 8")
    for move in moves {
      flavor = sim.one_of([lemon, maple])
      match move {
        :tick | :rule_out => {
          button: Text = if move is :tick {
            sim.one_of(["tree nuts", "egg"])
          } else {
            "Never {flavor}"
          }

          tab.click(button)
          plain.press(button)
        }
        :insist => if plain.allows(flavor) {
          tab.click("One more {flavor}")
          plain.must_haves.push(flavor)
        }
        :order_another | :order_another_while_away => {
          if move is :order_another_while_away { tab.click("Menu") }
          remembered = drawn_remembered()
          remember(ann, remembered)
          if move is :order_another_while_away { tab.visit(new_box_form) } else { wait(3s) }
          for button in buttons_for(remembered) {
            if not plain.unticked.has(button) { plain.tick(button) }
          }
        }
        :reload => tab.reload()
      }

      if tab.is_visible("Continue here") { tab.click("Continue here") }
      for box in ["tree nuts", "egg"] { expect tab.is_checked(box) == plain.ticked.has(box) }
      for button in ["Never {lemon}", "Never {maple}"] {
        expect tab.attribute(button, "aria-pressed") == "{plain.ticked.has(button)}"
      }

      expect tab.is_visible("{plain.must_haves.size} of 12 picked")
    }

    tab.click("Place order")
    saved = ann.send(Server.orders.saved_form(tuesday, 1)).wishes
    expect buttons_for(saved) == plain.ticked and saved.must_haves == plain.must_haves.sorted()
  })
}
