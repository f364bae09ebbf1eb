// Doing something again, after a save of it that may or may not have gone through.
import calls { Seen }
import test_tabs { BrowserTab, css }
import server/scenarios { TestClient, wait }
import ../share/flavor { Flavor }
import ./helpers {
  baking, by_flavor, close_now, confirm_fill, details, glazed, how_many, jam, kitchen_day, lemon,
  maple, marking, open_lemon, post_day, press_until_closed, saved_flavor, set_counts, set_label,
  swapping, take_off, tuesday, two_orders, two_trays,
}
import ./kitchen { DayDetails }
import ./main { play }
import ./people { invited }
import ./flavors
import ./review

// The server saves what these steps send, but every reply is lost until the page gives up.
fn lose_replies(tab: BrowserTab, steps: fn()) {
  tab.set_network(:lost_reply(999))
  steps()
  wait(1m)
  expect tab.has_text(css("body"), "This may or may not have been saved")
  tab.set_network(:ok)
}

test "a later sale is counted, and a second press in the first dialog isn't"
    with scenarios, test_tabs {
  play(() => {
    (admin, _) = two_trays()
    tab = by_flavor(admin)
    lose_replies(tab, () => take_off(tab, "1", glazed))
    if each(false, true) {
      tab.click("Take them off")
      expect tab.count(css("dialog")) == 0 and baking(admin) == [23, 12]
      return
    }

    tab.click("Cancel")
    wait(10m)
    take_off(tab, "1", glazed)
    expect tab.is_visible("Took off 1 Honey Glazed.") == (baking(admin) == [22, 12])
    press_until_closed(tab, "Take them off", at_most: 1)  // It may have been stopped once.
    expect baking(admin) == [22, 12]
  })
}

test "a label's correction is saved again after a colleague has undone it"
    with scenarios, test_tabs {
  play(() => {
    (sam, tia) = open_lemon()
    lose_replies(sam, () => {
      for label in ["egg", "Save"] { sam.click(label) }
    })

    sam.click("Cancel")
    set_label(tia, lemon, some([:wheat]))
    wait(5s)
    for label in ["Edit {lemon}", "egg", "Save"] { sam.click(label) }
    press_until_closed(sam, "Save", at_most: 1)  // It may have been stopped once.
    expect saved_flavor(tia, lemon).contains == some([:egg, :wheat])
  })
}

test "a day is removed again after a colleague has posted it again" with scenarios, test_tabs {
  play(() => {
    (admin, _) = two_trays()
    tab = invited("sam", :staff).0.open_tab(kitchen_day)
    lose_replies(tab, () => {
      for label in ["Remove this day", "Remove"] { tab.click(label) }
    })

    post_day(admin, tuesday, [(glazed, 24), (lemon, 12)])
    wait(10m)
    for label in ["Remove this day", "Remove"] { tab.click(label) }
    expect tab.address() == "/kitchen" and tab.has_text(css("main"), "Nothing is posted yet.")
  })
}

test "with no dialog, it takes three presses to pack a box that a colleague has unpacked"
    with scenarios, test_tabs {
  play(() => {
    (admin, _, _) = two_orders()
    close_now(admin)
    confirm_fill(admin)
    tab = admin.open_tab(kitchen_day)
    lose_replies(tab, () => tab.click("Mark box 1 packed"))
    admin.send(marking(admin, 1, :waiting))
    wait(10m)
    for notice in ["has changed since you opened it", "saved only once"] {
      tab.click("Mark box 1 packed")
      expect tab.has_text(css("#notices"), notice) and details(admin).summary.packed == 0
    }

    tab.click("Mark box 1 packed")
    expect details(admin).summary.packed == 1
  })
}

// ## Every dialog whose save a colleague can undo

type Opened =
  | taking_off
  | new_flavor
  | flavor
  | swapping
  | closing
  | resuming
  | refilling
  | confirming
  | reopening

// The first opens the dialog, and the last saves.
table presses(dialog: Opened) -> List<Text> {
  :taking_off => ["Take off Honey Glazed", "Take them off"]
  :new_flavor => ["New flavor", "egg", "Add flavor"]
  :flavor     => ["Edit Lemon Drizzle", "egg", "Save"]
  :swapping   => ["Swap in box 1", "Swap"]
  :closing    => ["Close orders now", "Close and fill"]
  :resuming   => ["Take orders again", "Take orders"]
  :refilling  => ["Fill again", "Start over"]
  :confirming => ["Confirm the fill", "Confirm anyway"]
  :reopening  => ["Reopen the fill", "Reopen"]
}

fn save_from(tab: BrowserTab, dialog: Opened) {
  if tab.count(css("dialog")) > 0 { return tab.click(presses(dialog).last() else never) }
  for turn, label in presses(dialog) {
    tab.click(label)
    if turn == 0 and dialog is :taking_off { tab.type(how_many, "1") }
    if turn == 0 and dialog is :new_flavor { tab.type("Name", "Ube") }
    if turn == 0 and dialog is :swapping { tab.type("Put in", "Raspberry Jam (7 spare)") }
  }
}

fn undo(staff: TestClient, dialog: Opened) {
  fill = Seen.of(details(staff).fingerprint)
  match dialog {
    :taking_off => set_counts(staff, [(glazed, 20), (jam, 9), (lemon, 3), (maple, 2)])
    :new_flavor => set_label(staff, "Ube", none)
    :flavor => set_label(staff, lemon, none)
    :swapping => staff.send(swapping(staff, 1, jam, glazed))
    :closing => staff.send(Server.review.resume_orders(tuesday, fill))
    :resuming => close_now(staff)
    :refilling => staff.send(swapping(staff, 1, jam, glazed))
    :confirming => staff.send(Server.review.reopen(tuesday, fill))
    :reopening => confirm_fill(staff)
  }
}

fn shop_state(staff: TestClient) -> (DayDetails, List<Flavor>) {
  (details(staff), staff.send(Server.flavors.list()))
}

test "no freshly opened dialog's save is passed off as an earlier one" with scenarios, test_tabs {
  set_time_limit(2m)
  play(() => {
    (dialog, admin) = (Opened.all[each(0..Opened.all.size)], two_orders().0)
    if dialog is not :taking_off | :closing { close_now(admin) }
    if dialog is :refilling { admin.send(swapping(admin, 1, jam, glazed)) }
    if dialog is :reopening { confirm_fill(admin) }
    tab = admin.open_tab(if dialog is :new_flavor | :flavor { "/flavors" } else { kitchen_day })
    if dialog is :taking_off { tab.click("By flavor") }

    lose_replies(tab, () => save_from(tab, dialog))
    if tab.count(css("dialog")) > 0 { tab.click("Cancel") }
    saved = shop_state(admin)
    undo(admin, dialog)
    expect shop_state(admin) != saved
    wait(10m)

    // A decision is also stopped once because the colleague has changed what it's about.
    for _ in 0..3 {
      if shop_state(admin) != saved { save_from(tab, dialog) }
      expect not tab.has_text(css("body"), "saved only once")
      wait(1s)
    }

    if dialog is :new_flavor {
      expect tab.is_visible("The shop already has Ube.")
    } else {
      expect shop_state(admin) == saved
    }
  })
}
