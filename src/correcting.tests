// Two people correcting one label at the same time.
import test_tabs { BrowserTab, css }
import server/scenarios { TestClient, wait }
import ../share/allergens { Allergen }
import ./avoiding { labeled_shop }
import ./days { glazed, lemon }
import ./flavors { saved_flavor, set_label }
import ./main { play }
import ./people { invited }

// Sam opens Lemon Drizzle, which is labeled wheat. Returns his tab, and Tia.
fn open_lemon() -> (BrowserTab, TestClient) {
  (tia, _) = labeled_shop([(glazed, 24), (lemon, 12)])
  sam = invited("sam", :staff).0.open_tab("/flavors")
  sam.click("Edit {lemon}")
  (sam, tia)
}

// A save may be stopped once.
fn save(tab: BrowserTab) {
  tab.click("Save")
  if tab.count(css("dialog")) > 0 { tab.click("Save") }
  if tab.is_visible("Keep mine") {
    for label in ["Keep mine", "Save"] { tab.click(label) }
  }

  expect tab.count(css("dialog")) == 0
}

test "two corrections to one label both count" with scenarios, test_tabs {
  play(() => {
    (sam, tia) = open_lemon()
    corrections: [(List<Text>, List<Allergen>)] = [
      (["milk"], [:milk, :egg, :wheat]),
      (["wheat", "milk"], [:milk, :egg]),
      (["wheat"], [:egg]),
      (["None of these"], [:egg]),
    ]
    (clicks, both) = corrections[each(0..4)]
    for label in clicks { sam.click(label) }
    set_label(tia, lemon, some([:egg, :wheat]))
    wait(each(0s, 5s))  // His page may have heard by then, or not.
    save(sam)
    expect saved_flavor(tia, lemon).contains == some(both)

    for label in ["Edit {lemon}", "egg", "Save"] { sam.click(label) }
    expect saved_flavor(tia, lemon).contains?.has(:egg) != true
  })
}
