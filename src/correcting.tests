// Two people correcting one label at the same time.
import sim
import test_tabs { BrowserTab, css }
import server/scenarios { TestClient, wait }
import ../share/allergens { Allergen }
import ./helpers { lemon, open_lemon, press_until_closed, saved_flavor, set_label }
import ./main { play }

test "two corrections to one label both count" with scenarios, test_tabs {
  play(() => {
    (sam, tia) = open_lemon()
    corrections: [(List<Text>, List<Allergen>)] = [
      (["milk"], [:milk, :egg, :wheat]),
      (["wheat", "milk"], [:milk, :egg]),
      (["wheat"], [:egg]),
      (["None of these"], [:egg]),
    ]
    (clicks, both) = corrections[each(0..4)]
    for label in clicks { sam.click(label) }
    set_label(tia, lemon, some([:egg, :wheat]))
    wait(each(0s, 5s))  // His page may have heard by then, or not.
    press_until_closed(sam, "Save", at_most: 2)
    expect saved_flavor(tia, lemon).contains == some(both)

    for label in ["Edit {lemon}", "egg", "Save"] { sam.click(label) }
    expect saved_flavor(tia, lemon).contains?.has(:egg) != true
  })
}

test "the dialog shows a colleague's correction beside his own, and he can take that off too"
    with scenarios, test_tabs {
  play(() => {
    (sam, tia) = open_lemon()
    for label in ["None of these", "egg"] { sam.click(label) }
    set_label(tia, lemon, some([:milk, :egg, :wheat]))
    wait(3s)
    expect ticked_in(sam) == [:milk, :egg]
    sam.click("egg")  // This takes back his own tick, and leaves hers.
    expect ticked_in(sam) == [:milk, :egg]
    sam.click("egg")
    press_until_closed(sam, "Save", at_most: 2)
    expect saved_flavor(tia, lemon).contains == some([:milk])
  })
}

test "two people who each take off one of two allergens leave the flavor unlabeled"
    with scenarios, test_tabs {
  play(() => {
    (sam, tia) = open_lemon()
    set_label(tia, lemon, some([:egg, :wheat]))
    wait(3s)
    sam.click("egg")
    set_label(tia, lemon, some([:egg]))
    press_until_closed(sam, "Save", at_most: 2)
    expect saved_flavor(tia, lemon).contains is none
  })
}

test "an allergen that a colleague takes off and puts back stays on" with scenarios, test_tabs {
  play(() => {
    (sam, tia) = open_lemon()
    for label in ["wheat", "milk"] { sam.click(label) }
    for label in [Allergen.egg, :wheat] {
      set_label(tia, lemon, some([label]))
      wait(3s)
    }

    press_until_closed(sam, "Save", at_most: 2)
    expect saved_flavor(tia, lemon).contains == some([:milk, :wheat])
  })
}

test "two people's changes to a flavor and its label all count, after one stop"
    with scenarios, test_tabs {
  play(() => {
    (sam, tia) = open_lemon()
    for label in ["milk", "Retire it from new menus"] { sam.click(label) }
    hers = tia.open_tab("/flavors")
    for label in ["Edit {lemon}", "egg"] { hers.click(label) }
    hers.type("Description", "Now with curd.")
    hers.click("Save")
    wait(each(0s, 5s))  // His page may have heard by then, or not.

    sam.click("Save")
    expect not saved_flavor(tia, lemon).is_retired
    press_until_closed(sam, "Save", at_most: 1)
    saved = saved_flavor(tia, lemon)
    expect saved.is_retired and saved.description == "Now with curd."
    expect saved.contains == some([:milk, :egg, :wheat])
  })
}

type Turn = sam_ticks | sam_ticks_none | tia_saves

const in_play: List<Allergen> = [:milk, :egg, :wheat]

fn drawn_label() -> List<Allergen>? {
  if Sim.below(5) == 0 { none } else { some(in_play.filter(_ => Sim.below(2) == 0)) }
}

fn ticked_in(tab: BrowserTab) -> List<Allergen> { in_play.filter(it => tab.is_checked(it.label)) }

test "a save adds what its editor ticked, and drops only what he saw on the label and took off" (
  turns: [Turn; 6],
  is_behind: Bool,
) with scenarios, test_tabs {
  set_time_limit(5m)
  play(() => {
    (sam, tia) = open_lemon()
    var his_ticks = List<Allergen>(), taken_off = List<Allergen>()
    for turn in turns {
      if turn is :tia_saves {
        label = drawn_label()
        set_label(tia, lemon, label)
        taken_off.retain(it => label?.has(it) == true)  // If it comes back, he hasn't seen that.
        wait(3s)
        continue
      }

      (seen, picked) = (ticked_in(sam), sim.one_of(in_play))
      sam.click(if turn is :sam_ticks { picked.label } else { "None of these" })
      for allergen in in_play.filter(it => turn is :sam_ticks_none or it == picked) {
        if his_ticks.has(allergen) {
          his_ticks.retain(it => it != allergen)  // He can't tell that Tia has saved it too.
        } else if seen.has(allergen) {
          taken_off.push(allergen)
        } else if turn is :sam_ticks {
          his_ticks.push(allergen)
        }
      }
    }

    if is_behind { set_label(tia, lemon, drawn_label()) }
    before = saved_flavor(tia, lemon).contains
    (shown, says_none) = (ticked_in(sam), sam.is_checked("None of these"))

    // A save may be stopped once, and again for a correction that the page only hears of after
    // that.
    stops = Int(turns.has(:tia_saves)) + Int(is_behind)
    press_until_closed(sam, "Save", at_most: stops + 1)
    after = saved_flavor(tia, lemon).contains
    expect (after else []) == in_play.filter(
      it => his_ticks.has(it) or (before?.has(it) == true and not taken_off.has(it))
    )
    if not is_behind {
      expect (after else []) == shown and (after?.size == 0) == says_none
    }

    if after?.size == 0 { expect before?.size == 0 or turns.has(:sam_ticks_none) }
  })
}
