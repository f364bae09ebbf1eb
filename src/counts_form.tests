// A counts form that's open while colleagues change the counts.
import sim
import test_tabs { BrowserTab, css }
import server/scenarios { TestClient, wait }
import ../share/day { Count }
import ../share/flavor { Flavor }
import ./avoiding { kitchen_day }
import ./days { glazed, lemon, set_counts, tuesday }
import ./main { play }
import ./people { invited }
import ./taking_off { baking, two_trays }
import ./flavors

// Returns Sam, and Tia's form.
fn open_form() -> (TestClient, BrowserTab) {
  (two_trays().0, invited("tia", :staff).0.open_tab("{kitchen_day}/plan"))
}

fn is_refused(tab: BrowserTab) -> Bool {
  tab.texts(css(".form-error")).any(it => it.contains("has changed since you opened it"))
}

test "a form doesn't put back doughnuts that have gone, though another count has gone up"
    with scenarios, test_tabs {
  play(() => {
    (sam, tia) = open_form()
    if each(false, true) {
      set_counts(sam, [(glazed, 24), (lemon, 24)])
      sam.send(Server.days.take_off(tuesday, glazed, 7))
    } else {
      sam.send(Server.days.take_off(tuesday, glazed, 7))
      set_counts(sam, [(glazed, 17), (lemon, 24)])
    }

    wait(each(5s, 0s))  // Her page may have heard by then, or not.
    tia.type(glazed, "30")
    tia.click("Save")
    expect is_refused(tia) and baking(sam) == [17, 24]
    expect tia.value(glazed) == "30" and tia.value(lemon) == "24"
    expect tia.has_text(css(".form-error"), "Honey Glazed is now 17")

    tia.type(glazed, "23")
    tia.click("Save")
    expect tia.address() == kitchen_day and baking(sam) == [23, 24]
  })
}

test "a form is saved at once if nobody has changed a count" with scenarios, test_tabs {
  play(() => {
    (sam, tia) = open_form()
    sam.send(Server.flavors.add(Flavor { name: "Ube" }))
    wait(5s)
    tia.type(glazed, "30")
    tia.click("Save")
    expect baking(sam) == [30, 12]
  })
}

// ## Whatever happens while it's open

type Event = take_off | recount | type_count | type_cutoff
type Events = List<Event> where it.size <= 5

const both: [Str] = [glazed, lemon]

test "a save is refused once, with the new counts, whenever a count has changed" (
  events: Events,
  has_heard: Bool,
) with scenarios, test_tabs {
  set_time_limit(5m)
  play(() => {
    (sam, tia) = open_form()
    var saved: List<Int> = [24, 12], typed: List<Int?> = [none, none], changed = Set<Int>()
    for turn, event in events {
      if turn > 0 { wait(3s) }
      row = Sim.below(2)
      match event {
        :take_off => {
          sam.send(Server.days.take_off(tuesday, both[row], 2))
          saved[row] -= 2
          changed.add(row)
        }
        :recount => {
          saved[row] += sim.one_of([2, 14])  // This often makes up for what's been taken off.
          set_counts(sam, [(glazed, Count(saved[0])), (lemon, Count(saved[1]))])
          changed.add(row)
        }
        :type_count => {
          typed[row] = 31 + 2 * turn
          tia.type(both[row], "{31 + 2 * turn}")
        }
        :type_cutoff => tia.type("Cutoff time", "17:00")
      }
    }

    if has_heard { wait(3s) }
    wanted = [0, 1].map(row => typed[row] else saved[row])
    tia.click("Save")
    expect is_refused(tia) == not changed.is_empty()
    if is_refused(tia) {
      expect baking(sam) == saved and both.map(it => tia.value(it)) == wanted.map(it => "{it}")
      for row in changed {
        expect tia.has_text(css(".form-error"), "{both[row]} is now {saved[row]}.")
      }

      tia.click("Save")
    }

    expect tia.address() == kitchen_day and baking(sam) == wanted
    expect sam.send(Server.days.plan(tuesday)).cutoff.time.hour
      == if events.has(:type_cutoff) { 17 } else { 18 }
  })
}
