// A counts form that's open while colleagues change the counts.
import sim
import test_tabs { BrowserTab, css }
import server/scenarios { TestClient, wait }
import ../share/day { Count, Plan }
import ../share/flavor { Flavor }
import ./helpers {
  baking, close_now, cutoff_at, edit_plan, glazed, kitchen_day, lemon, plan_form, plan_with,
  set_counts, set_cutoff, set_retired, taking, tuesday, two_trays,
}
import ./main { play }
import ./people { invited }
import ./days
import ./flavors

// Returns Sam, and Tia's form.
fn open_form() -> (TestClient, BrowserTab) {
  (two_trays().0, invited("tia", :staff).0.open_tab(plan_form))
}

fn is_refused(tab: BrowserTab) -> Bool {
  tab.texts(css(".form-error")).any(it => it.contains("has changed since you opened it"))
}

test "a form doesn't put back doughnuts that have gone, though another count has gone up"
    with scenarios, test_tabs {
  play(() => {
    (sam, tia) = open_form()
    if each(false, true) {
      set_counts(sam, [(glazed, 24), (lemon, 24)])
      sam.send(taking(7, glazed))
    } else {
      sam.send(taking(7, glazed))
      set_counts(sam, [(glazed, 17), (lemon, 24)])
    }

    wait(each(5s, 0s))  // Her page may have heard by then, or not.
    tia.type(glazed, "30")
    tia.click("Save")
    expect is_refused(tia) and baking(sam) == [17, 24]
    expect tia.value(glazed) == "30" and tia.value(lemon) == "24"
    expect tia.has_text(css(".form-error"), "Honey Glazed is now 17")
    wait(2s)
    expect tia.texts(css("#notices")).is_empty()  // Nothing says that her typing was lost.

    tia.type(glazed, "23")
    tia.click("Save")
    expect tia.address() == kitchen_day and baking(sam) == [23, 24]
  })
}

test "a form is saved at once if nobody has changed a count" with scenarios, test_tabs {
  play(() => {
    (sam, tia) = open_form()
    sam.send(Server.flavors.add(Flavor { name: "Ube" }))
    wait(5s)
    tia.type(glazed, "30")
    tia.click("Save")
    expect baking(sam) == [30, 12]
  })
}

test "the refusal tells of a new cutoff too, and isn't used up by a count that doesn't fit"
    with scenarios, test_tabs {
  play(() => {
    (sam, tia) = open_form()
    tia.type("Cutoff time", "17:00")
    tia.type(lemon, "-1")
    edit_plan(sam, plan => {
      plan = Plan { ..plan_with([(glazed, 20), (lemon, 12)]), cutoff: cutoff_at(0, 5) }
    })

    wait(5s)
    tia.click("Save")
    expect tia.count(css(".field-error")) == 1
    tia.type(lemon, "14")
    tia.click("Save")
    expect tia.has_text(css(".form-error"), "is now 20. Orders now close on the day, at 5:00 AM.")
    expect ["Orders close", "Cutoff time", lemon].map(it => tia.value(it)) == ["0", "17:00", "14"]
    tia.click("Save")
    expect tia.is_visible("Cutoff: Tue, Mar 2 at 5:00 PM") and baking(sam) == [20, 14]
  })
}

test "a new cutoff alone stops the save once, if typing had begun" with scenarios, test_tabs {
  play(() => {
    (sam, tia) = open_form()
    types_first = each(false, true)
    if types_first { tia.type(glazed, "30") }
    set_cutoff(sam, days_before: 1, hour: 16)
    wait(5s)
    if not types_first { tia.type(glazed, "30") }
    tia.click("Save")
    expect is_refused(tia) == types_first
    if types_first { tia.click("Save") }
    expect tia.is_visible("Cutoff: Mon, Mar 1 at 4:00 PM") and baking(sam) == [30, 12]

    tia.click("Counts and cutoff")  // What was typed doesn't come back.
    expect tia.texts(css("#notices")).is_empty() and tia.value(glazed) == "30"
  })
}

test "on a closed day, a count that changes before or during the question refuses the save once"
    with scenarios, test_tabs {
  play(() => {
    (sam, tia) = open_form()
    close_now(sam)
    wait(5s)
    tia.type(glazed, "30")
    is_asked = each(false, true)
    if is_asked { tia.click("Save") }
    for flavor in [glazed, lemon] { sam.send(taking(7, flavor)) }
    wait(5s)
    tia.click(if is_asked { "Save and fill afresh" } else { "Save" })
    expect is_refused(tia) and baking(sam) == [17, 5]
    for label in ["Save", "Save and fill afresh"] { tia.click(label) }
    expect baking(sam) == [30, 5]
  })
}

test "one refusal covers a change that the page has heard of, and one that it hasn't"
    with scenarios, test_tabs {
  play(() => {
    (sam, tia) = open_form()
    sam.send(taking(7, glazed))
    wait(5s)
    tia.type(glazed, "30")
    tia.set_network(:lost_reply(999), only: "/_calls/live")
    wait(40s)
    sam.send(taking(2, lemon))
    tia.click("Save")
    expect tia.has_text(css(".form-error"), "Honey Glazed is now 17. Lemon Drizzle is now 10.")
    tia.click("Save")
    expect baking(sam) == [30, 10]
  })
}

test "a retired flavor that sells out isn't put back" with scenarios, test_tabs {
  play(() => {
    (sam, tia) = open_form()
    set_retired(sam, lemon, true)
    tia.type(glazed, "30")
    is_typed = each(false, true)
    if is_typed { tia.type(lemon, "14") }
    sam.send(taking(12, lemon))
    wait(each(0s, 5s))
    tia.click("Save")
    expect tia.has_text(css(".form-error"), "Lemon Drizzle is now 0.")
    tia.click("Save")
    if is_typed {
      expect tia.is_visible("The shop doesn't make Lemon Drizzle now.")
      tia.type(lemon, "0")
      tia.click("Save")
    }

    expect baking(sam) == [30]
  })
}

// ## Whatever happens while it's open

type Event = take_off | recount | type_count | type_cutoff
type Events = List<Event> where it.size <= 5

const both: [Str] = [glazed, lemon]

test "a save is refused once, with the new counts, whenever a count has changed" (
  events: Events,
  has_heard: Bool,
) with scenarios, test_tabs {
  set_time_limit(5m)
  play(() => {
    (sam, tia) = open_form()
    var saved: List<Int> = [24, 12], typed: List<Int?> = [none, none], changed = Set<Int>()
    for turn, event in events {
      if turn > 0 { wait(3s) }
      row = Sim.below(2)
      match event {
        :take_off => {
          sam.send(taking(2, both[row]))
          saved[row] -= 2
          changed.add(row)
        }
        :recount => {
          saved[row] += sim.one_of([2, 14])  // This often makes up for what's been taken off.
          set_counts(sam, [(glazed, Count(saved[0])), (lemon, Count(saved[1]))])
          changed.add(row)
        }
        :type_count => {
          typed[row] = 31 + 2 * turn
          tia.type(both[row], "{31 + 2 * turn}")
        }
        :type_cutoff => tia.type("Cutoff time", "17:00")
      }
    }

    if has_heard { wait(3s) }
    wanted = [0, 1].map(row => typed[row] else saved[row])
    tia.click("Save")
    expect is_refused(tia) == not changed.is_empty()
    if is_refused(tia) {
      expect baking(sam) == saved and both.map(it => tia.value(it)) == wanted.map(it => "{it}")
      for row in changed {
        expect tia.has_text(css(".form-error"), "{both[row]} is now {saved[row]}.")
      }

      tia.click("Save")
    }

    expect tia.address() == kitchen_day and baking(sam) == wanted
    expect sam.send(Server.days.plan(tuesday)).cutoff.time.hour
      == if events.has(:type_cutoff) { 17 } else { 18 }
  })
}
