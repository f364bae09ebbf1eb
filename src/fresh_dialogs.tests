// Opening a dialog again, after a save from it that may or may not have gone through.
import test_tabs { BrowserTab, css }
import server/scenarios { wait }
import ./correcting { open_lemon }
import ./days { glazed, lemon }
import ./flavors { saved_flavor, set_label }
import ./main { play }
import ./taking_off { baking, by_flavor, take_off, two_trays }

// The server saves what these steps send, but every reply is lost until the page gives up.
fn lose_replies(tab: BrowserTab, steps: fn()) {
  tab.set_network(:lost_reply(999))
  steps()
  wait(1m)
  expect tab.has_text(css("body"), "This may or may not have been saved")
  tab.set_network(:ok)
}

// A save from a fresh dialog may be stopped once, if that leaves the dialog open.
fn press_again_if_stopped(tab: BrowserTab, button: Str) {
  if tab.count(css("dialog")) > 0 { tab.click(button) }
  expect tab.count(css("dialog")) == 0
}

test "a later sale is counted, and a second press in the first dialog isn't"
    with scenarios, test_tabs {
  play(() => {
    (admin, _) = two_trays()
    tab = by_flavor(admin)
    lose_replies(tab, () => take_off(tab, "1", glazed))
    if each(false, true) {
      tab.click("Take them off")
      expect tab.count(css("dialog")) == 0 and baking(admin) == [23, 12]
      return
    }

    tab.click("Cancel")
    wait(10m)
    take_off(tab, "1", glazed)
    expect tab.is_visible("Took off 1 Honey Glazed.") == (baking(admin) == [22, 12])
    press_again_if_stopped(tab, "Take them off")
    expect baking(admin) == [22, 12]
  })
}

test "a label's correction is saved again after a colleague has undone it"
    with scenarios, test_tabs {
  play(() => {
    (sam, tia) = open_lemon()
    lose_replies(sam, () => {
      for label in ["egg", "Save"] { sam.click(label) }
    })

    sam.click("Cancel")
    set_label(tia, lemon, some([:wheat]))
    wait(5s)
    for label in ["Edit {lemon}", "egg", "Save"] { sam.click(label) }
    press_again_if_stopped(sam, "Save")
    expect saved_flavor(tia, lemon).contains == some([:egg, :wheat])
  })
}
