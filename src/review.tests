import server/scenarios { TestClient, kill, start, wait }
import ./account { joined }
import ./bake { six }
import ./days { glazed, jam, lemon, maple, open_shop, tuesday }
import ./kitchen { DayDetails }
import ./main { play }
import ./orders { ordering }
import ./menu
import ./my_boxes

// Ann insists on both Maples and rules out Lemon. Bo accepts only Lemon and Maple, so he'll get the
// three Lemons and be three short. Returns the admin, Ann and Bo.
pub fn two_orders() -> (TestClient, TestClient, TestClient) {
  (admin, ann, bo) = (open_shop(), joined("ann"), joined("bo"))
  _ = ann.send(ordering("Ann", six([maple, maple], nevers: [lemon])))
  _ = bo.send(ordering("Bo", six(nevers: [glazed, jam])))
  (admin, ann, bo)
}

pub fn details(staff: TestClient) -> DayDetails { staff.send(Server.kitchen.day_details(tuesday)) }

pub fn close_now(staff: TestClient) {
  staff.send(Server.review.close_early(tuesday, Seen.of(details(staff).summary.cutoff)))
}

pub fn confirm_fill(staff: TestClient) {
  staff.send(Server.review.confirm(tuesday, Seen.of(details(staff).fingerprint)))
}

test "the boxes are filled at the cutoff, even if the server was down then" with scenarios {
  play(() => {
    (admin, _, _) = two_orders()
    wait(8h)
    expect details(admin).summary.stage is :ordering
    is_down = each(false, true)
    if is_down { kill() }
    wait(1h)
    if is_down { start([]) }
    wait(5s)
    boxes = details(admin).boxes
    expect boxes[0].surprises == [glazed, glazed, jam, jam]
    expect boxes[1].surprises == [lemon, lemon, lemon] and details(admin).summary.flagged == 3
  })
}

test "a customer isn't sent their surprises until the fill is confirmed" with scenarios {
  play(() => {
    (admin, _, bo) = two_orders()
    items = bo.send(Server.menu.for_day(tuesday)).items
    close_now(admin)
    expect bo.send(Server.my_boxes.list()).upcoming[0].surprises is none
    expect bo.send(Server.menu.for_day(tuesday)).items == items
    expect bo.send(Server.menu.upcoming()).is_empty()
    confirm_fill(admin)
    expect bo.send(Server.my_boxes.list()).upcoming[0].surprises?.size == 3
  })
}

test "a fill that has changed isn't confirmed, redone or swapped from an old screen"
    with scenarios {
  play(() => {
    (admin, _, _) = two_orders()
    close_now(admin)
    was = details(admin)
    swapping = Server.review.swap(tuesday, 1, Seen.of(was.boxes[0].surprises), jam, glazed)
    admin.send(swapping)
    stale = Seen.of(was.fingerprint)
    for call in [
      swapping,
      Server.review.confirm(tuesday, stale),
      Server.review.refill(tuesday, stale),
    ] {
      expect admin.send(call) fails e and e.code == "changed_elsewhere"
    }
  })
}
