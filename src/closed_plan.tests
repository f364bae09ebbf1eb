// Saving a day's counts or cutoff once its orders have closed.
import calls { Edit, Seen }
import tasks
import test_tabs { css }
import server/scenarios { TestClient, wait }
import ./helpers {
  cancel_box, close_now, confirm_fill, details, glazed, jam, kitchen_day, lemon, maple, marking,
  ordering, plan_form, plan_with, six, swapping, tuesday, two_orders,
}
import ./kitchen { DayDetails }
import ./main { play }
import ./people { invited }
import ./days
import ./review

test "a new cutoff asks before it drops a fill that was made while the form was open"
    with scenarios, test_tabs {
  play(() => {
    (admin, ann, _) = two_orders()
    tab = invited("sam", :staff).0.open_tab(plan_form)
    close_now(admin)
    admin.send(swapping(admin, 1, jam, glazed))
    swapped = details(admin)
    wait(5s)
    tab.type("Cutoff time", "17:00")
    tab.click("Save")
    expect details(admin) == swapped
    expect tab.has_text(css("dialog"), "The fill is dropped, with any swaps, and orders open again")
    tab.click("Don't save")
    expect details(admin) == swapped and tab.value("Cutoff time") == "17:00"

    for label in ["Save", "Save and open orders"] { tab.click(label) }
    expect tab.is_visible("Taking orders") and tab.is_visible("Cutoff: Mon, Mar 1 at 5:00 PM")
    tab.close()
    expect ann.send(ordering("Ann", six())) == 3
    wait(8h)
    expect ann.send(ordering("Ann", six())) fails e and e.message.contains("have closed")
  })
}

test "new counts are refused if a swap is made while the question is up, and can then be saved"
    with scenarios, test_tabs {
  play(() => {
    (admin, _, _) = two_orders()
    close_now(admin)
    tab = invited("sam", :staff).0.open_tab(plan_form)
    tab.type(lemon, "7")
    tab.click("Save")
    expect tab.is_visible("The unpacked boxes are filled afresh, and any swaps in them are lost.")
    admin.send(swapping(admin, 1, jam, glazed))
    swapped = details(admin)
    wait(each(0s, 5s))  // The page may have heard of the swap by then, or not.
    tab.click("Save and fill afresh")
    expect tab.has_text(css(".form-error"), "so nothing was saved")
    expect details(admin) == swapped and tab.value(lemon) == "7"

    for label in ["Save", "Save and fill afresh"] { tab.click(label) }
    expect tab.texts(css("dd")) == ["2", "12 of 38", "0"]
    expect details(admin).boxes[0].surprises == [glazed, glazed, jam, jam]
  })
}

test "a save that arrives after the day has closed is refused" with scenarios, test_tabs {
  play(() => {
    (admin, _, _) = two_orders()
    tab = invited("sam", :staff).0.open_tab(plan_form)
    tab.type("Cutoff time", "17:00")
    tab.set_network(:late_request(2s))
    tab.click("Save")
    close_now(admin)
    closed = details(admin)
    tab.set_network(:ok)
    wait(10s)
    expect details(admin) == closed
    expect tab.has_text(css(".form-error"), "so nothing was saved")
    for label in ["Save", "Save and open orders"] { tab.click(label) }
    expect tab.is_visible("Taking orders")
  })
}

test "while orders are open nothing is asked, and an order doesn't make the form stale"
    with scenarios, test_tabs {
  play(() => {
    (admin, ann, _) = two_orders()
    tab = admin.open_tab(plan_form)
    tab.type(lemon, "7")
    tab.type("Cutoff time", "17:00")
    _ = ann.send(ordering("Ann", six([jam])))
    wait(each(0s, 5s))
    tab.click("Save")
    expect tab.texts(css("dd")) == ["3", "18 of 38"]
  })
}

test "agreed counts race a swap, and exactly one wins" with scenarios {
  play(() => {
    staff = [two_orders().0, invited("sam", :staff).0]
    close_now(staff[0])
    change = Edit.of(staff[0].send(Server.days.plan(tuesday)), plan_with([(jam, 9), (maple, 2)]))
    saving = Server.days.update(tuesday, change, staff[0].send(Server.days.fill_at_stake(tuesday)))
    swap = swapping(staff[1], 1, jam, glazed)
    simulate(only: [], () => {
      replies = tasks.map_index(2, i => {
        if i == 0 { staff[0].post_call(saving) } else { staff[1].post_call(swap) }
      })

      jams = details(staff[0]).boxes[0].surprises.count(it => it == jam)
      expect (replies[0].status() == 200, replies[1].status() == 200, jams) is (true, false, 4)
        | (false, true, 1)
      expect replies.count(reply => reply.contains("changed_elsewhere")) == 1
    })
  })
}

// ## Whatever a colleague does meanwhile

type Work = close | take_an_order | swap | refill | pack_or_unpack | cancel
type Chores = List<Work> where it.size <= 3
type Typing = nothing | count | cutoff | both

// Does what can be done of this work, and leaves the day open or under review.
fn carry_out(staff: TestClient, work: Work) {
  if work is :close | :swap | :refill | :pack_or_unpack { close_now(staff) }
  day = details(staff)
  (fill, is_packed) = (Seen.of(day.fingerprint), day.summary.packed > 0)
  match work {
    :take_an_order if not is_packed and day.boxes.size < 5 => {
      staff.send(Server.review.resume_orders(tuesday, fill))
      _ = staff.send(ordering("By phone", six()))
    }
    :swap if not is_packed => {
      (given, taken) = if day.boxes[0].surprises.has(jam) { (jam, glazed) } else { (glazed, jam) }
      staff.send(swapping(staff, 1, given, taken))
    }
    :refill => staff.send(Server.review.refill(tuesday, fill))
    :pack_or_unpack => {
      confirm_fill(staff)
      staff.send(marking(staff, 1, if is_packed { :waiting } else { :packed }))
      staff.send(Server.review.reopen(tuesday, fill))
    }
    :cancel if day.boxes.size > 1 => cancel_box(staff, tuesday, day.boxes[1].number, "Sorry.")
    else => {}
  }
}

fn is_same_fill(one: DayDetails, other: DayDetails) -> Bool {
  one.summary.stage == other.summary.stage and one.boxes == other.boxes
}

test "a closed day's plan is saved just when its editor agreed to that for the fill as it stands" (
  before_asking: Chores,
  while_asking: Chores,
  typing: Typing,
  agrees: Bool,
) with scenarios, test_tabs {
  set_time_limit(5m)
  play(() => {
    (admin, _, _) = two_orders()
    tab = admin.open_tab(plan_form)
    (has_count, has_cutoff) = (typing is :count | :both, typing is :cutoff | :both)
    if has_count { tab.type(lemon, "7") }
    if has_cutoff { tab.type("Cutoff time", "17:00") }
    for work in before_asking { carry_out(admin, work) }
    wait(5s)

    asked_about = details(admin)
    tab.click("Save")
    is_asked = asked_about.summary.stage is not :ordering and typing is not :nothing
    expect tab.is_visible("Don't save") == is_asked
    if typing is :nothing { expect details(admin) == asked_about }
    if is_asked {
      for work in while_asking { carry_out(admin, work) }
      standing = details(admin)
      accept = if has_cutoff { "Save and open orders" } else { "Save and fill afresh" }
      tab.click(if agrees { accept } else { "Don't save" })
      is_too_late = has_cutoff and standing.summary.packed > 0
      if not agrees or not is_same_fill(asked_about, standing) or is_too_late {
        expect details(admin) == standing
        expect tab.value(lemon) == if has_count { "7" } else { "3" }
        expect tab.value("Cutoff time") == if has_cutoff { "17:00" } else { "18:00" }
        return
      }
    }

    saved = details(admin).summary
    expect tab.address() == kitchen_day
    expect saved.doughnuts == if has_count { 38 } else { 34 }
    expect saved.cutoff == asked_about.summary.cutoff - if has_cutoff { 1h } else { 0s }
    expect saved.stage == if has_cutoff { :ordering } else { asked_about.summary.stage }
  })
}
