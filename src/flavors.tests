import sim
import test_tabs { css }
import server/scenarios { TestClient, anonymous }
import ./account { joined, signed_in }
import ./helpers { glazed, jam, lemon, maple, open_shop, saved_flavor, set_label }
import ./main { play }

test "a new shop has no flavors, which anyone can see" with scenarios {
  play(() => { expect anonymous().send(Server.flavors.list()).is_empty() })
}

test "staff add a flavor, see it drawn, and retire it" with scenarios, test_tabs {
  play(() => {
    tab = signed_in("admin").open_tab("/flavors")
    tab.click("New flavor")
    tab.type("Name", " Ube ")
    tab.type("Icing", "berry")
    tab.click("Add flavor")
    expect tab.texts(css(".flavor h3")) == ["Ube"]
    expect tab.count(css(".flavor .shape-ring.icing-berry.topping-plain")) == 1

    tab.click("Edit Ube")
    tab.type("Description", "Purple yam.")
    tab.click("Retire it from new menus")
    tab.click("Save")
    expect tab.is_visible("Purple yam.") and tab.is_visible("Retired")
  })
}

test "a flavor has one spelling, and keeps its name" with scenarios {
  play(() => {
    (admin, mine) = (signed_in("admin"), Flavor { name: "PISTACHIO" })
    admin.send(Server.flavors.add(mine))
    expect admin.send(Server.flavors.add(Flavor { name: "pistachio" })) fails e
      and e.message == "The shop already has PISTACHIO."
    renaming = Server.flavors.update(mine.name, Edit.of(mine, Flavor { name: "Peanut" }))
    expect admin.send(renaming) == mine
    for _ in 0..2 { admin.send(Server.flavors.add_classics()) }
    expect admin.send(Server.flavors.list()).size == 12
  })
}

test "an extra space or a curly apostrophe doesn't make a second flavor" with scenarios {
  play(() => {
    admin = signed_in("admin")
    spellings: [(FlavorName, FlavorName)] = [
      ("Maple Pecan", "Maple  Pecan"), ("S'mores", "S’mores"),
    ]
    for (name, twin) in spellings {
      admin.send(Server.flavors.add(Flavor { name }))
      expect admin.send(Server.flavors.add(Flavor { name: twin })) fails e
        and e.message == "The shop already has {name}."
    }
  })
}

// These are spaces, marks that can't be seen, hyphens and quotes, as typed or pasted.
const slips = " \t\u{a0}\u{3000}\u{ad}\u{200b}\u{200e}\u{fe0f}\u{feff}\u{7f}-\u{2011}–'‘’ʼ`´\"“”"

type Odds = Int where 1 <= it <= 8

fn drawn_spelling(letters: Str, slip_odds: Odds) -> FlavorName {
  var spelling = ""
  for letter in unicode.graphemes(letters) {
    spelling.add(sim.one_of([Text(letter), unicode.upper(letter), unicode.nfd(letter)]))
    if Sim.below(slip_odds) == 0 { spelling.push_char(sim.one_of(slips.chars.list())) }
  }

  spelling
}

test "names are one flavor just when they read the same, however they're typed" (slip_odds: Odds)
    with scenarios {
  set_time_limit(2m)
  play(() => {
    admin = signed_in("admin")
    for letters in ["maple", "maplepecan", "crème", "no.1", "no.2", "抹茶", "黒糖", "🍓", "🍋"] {
      admin.send(Server.flavors.add(Flavor { name: drawn_spelling(letters, slip_odds) }))
      twin = drawn_spelling(letters, slip_odds)
      expect admin.send(Server.flavors.add(Flavor { name: twin })) fails e
        and e.message.starts_with("The shop already has")
    }

    // Maple Pecan is the only classic that the shop already has.
    admin.send(Server.flavors.add_classics())
    expect admin.send(Server.flavors.list()).size == 9 + 11
  })
}

test "a customer can't open the staff's list of flavors" with scenarios, test_tabs {
  play(() => {
    expect not joined("ann").open_tab("/flavors").is_visible("New flavor")
  })
}

// ## Labels

test "a flavor is unlabeled until staff tick an allergen or None of these"
    with scenarios, test_tabs {
  play(() => {
    tab = signed_in("admin").open_tab("/flavors")
    tab.click("New flavor")
    tab.type("Name", "Ube")
    tab.click("Add flavor")
    expect tab.texts(css(".flavor-label")) == ["Not labeled for allergens"]

    edits: [(List<Text>, Str)] = [
      ([], "Not labeled for allergens"),
      (["wheat", "tree nuts"], "Contains tree nuts, wheat"),
      ([], "Contains tree nuts, wheat"),
      (["None of these"], "None of the seven allergens"),
      ([], "None of the seven allergens"),
      (["egg"], "Contains egg"),
      (["egg"], "Not labeled for allergens"),
      (["None of these", "None of these"], "Not labeled for allergens"),
    ]
    for turn, (ticks, label) in edits {
      tab.click("Edit Ube")
      tab.type("Description", "Recipe {turn}")
      for tick in ticks { tab.click(tick) }
      tab.click("Save")
      expect tab.is_visible("Recipe {turn}") and tab.texts(css(".flavor-label")) == [label]
    }
  })
}

test "a new flavor can be labeled as it's added" with scenarios, test_tabs {
  play(() => {
    tab = signed_in("admin").open_tab("/flavors")
    (tick, label) = each(("soy", "Contains soy"), ("None of these", "None of the seven allergens"))
    tab.click("New flavor")
    tab.type("Name", "Ube")
    for control in [tick, "Add flavor"] { tab.click(control) }
    expect tab.texts(css(".flavor-label")) == [label]
  })
}

test "the menu and the order form show each label, or that it's missing" with scenarios, test_tabs {
  play(() => {
    admin = open_shop()
    set_label(admin, glazed, some([:wheat]))
    set_label(admin, maple, some([:wheat, :tree_nuts, :wheat]))
    set_label(admin, jam, some([]))
    set_label(admin, "Blueberry Cake", some([:egg]))
    tab = joined("ann").open_tab("/")
    labels: List<Text> = [
      "Contains wheat",
      "Not labeled for allergens",
      "Contains tree nuts, wheat",
      "None of the seven allergens",
    ]
    expect tab.texts(css(".flavor .flavor-label")) == labels
    tab.click("Order a box")
    expect tab.texts(css(".flavor .flavor-label")) == labels
    expect tab.texts(css(".others .flavor-label"))[..2]
      == ["Contains egg", "Not labeled for allergens"]
  })
}

test "a form that was opened before a correction doesn't undo it" with scenarios, test_tabs {
  play(() => {
    admin = open_shop()
    set_label(admin, lemon, some([:wheat]))
    tab = admin.open_tab("/flavors")
    tab.click("Edit {lemon}")
    tab.type("Description", "Now with curd.")
    set_label(admin, lemon, some([:egg, :wheat]))
    tab.click("Save")
    expect saved_flavor(admin, lemon).description != "Now with curd."
    tab.click("Save")
    saved = saved_flavor(admin, lemon)
    expect saved.description == "Now with curd." and saved.contains == some([:egg, :wheat])
  })
}

test "a page from before corrections can still save a whole label, unless it's out of date"
    with scenarios {
  play(() => {
    admin = open_shop()
    labels: [List<Allergen>?] = [none, some([]), some([:wheat]), some([:wheat, :egg, :wheat])]
    as_saved: [List<Allergen>?] = [none, some([]), some([:wheat]), some([:egg, :wheat])]
    (from, to) = (each(0..4), each(0..4))
    set_label(admin, lemon, labels[from])
    was = saved_flavor(admin, lemon)
    saving = Server.flavors.update(lemon, Edit.of(was, Flavor { ..was, contains: labels[to] }))
    _ = admin.send(saving)
    expect saved_flavor(admin, lemon).contains == as_saved[to]

    set_label(admin, lemon, some([:soy]))
    expect admin.send(saving) fails e and e.code == "changed_elsewhere"
  })
}
