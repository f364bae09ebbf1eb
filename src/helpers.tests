// What the test files share. A helper that only one of them uses stays in that file. The ones that
// came with Stet's starter stay where its guide says: `play` in main.tests, `joined` and
// `signed_in` in account.tests, and `invited` in people.tests.
//
// A scene starts on Monday 2027-03-01, just after 09:00 UTC. A helper that names no day means
// Tuesday.
import calls { Edit, Seen }
import test_tabs { BrowserTab, css }
import time { Date }
import server/scenarios { TestClient }
import ../share/allergens { Allergen, Correction, Labels }
import ../share/day { Batch, Count, Gone, LocalCutoff, Plan }
import ../share/flavor { Flavor }
import ../share/kitchen_box { KitchenBox }
import ../share/order_form { OrderForm }
import ../share/wishes { Progress, Wishes }
import ./account { joined, signed_in }
import ./bake { Bake }
import ./days { NewDay }
import ./kitchen { DayDetails }
import ./packing { Reason }
import ./people { invited }
import ./flavors
import ./menu
import ./orders
import ./review

// ## Names and values

pub const tuesday = Date { year: 2027, month: 3, day: 2 }
pub const wednesday = Date { year: 2027, month: 3, day: 3 }
pub const thursday = Date { year: 2027, month: 3, day: 4 }
pub const friday = Date { year: 2027, month: 3, day: 5 }

pub const glazed: Str = "Honey Glazed"
pub const jam: Str = "Raspberry Jam"
pub const lemon: Str = "Lemon Drizzle"
pub const maple: Str = "Maple Pecan"
pub const walnut: Str = "Walnut Crunch"  // This isn't a classic, so a scene has to add it.

// Tuesday's screens.
pub const kitchen_day: Str = "/kitchen/2027-03-02"
pub const plan_form: Str = "/kitchen/2027-03-02/plan"
pub const new_box_form: Str = "/order/2027-03-02"
pub const first_box_form: Str = "/boxes/2027-03-02/1"

pub fn six(
  must_haves: List<Text> = [],
  nevers: List<Text> = [],
  avoids: List<Allergen> = [],
) -> Wishes {
  Wishes { size: :half_dozen, must_haves, nevers, avoids }
}

pub fn cutoff_at(days_before: Int, hour: Int) -> LocalCutoff {
  LocalCutoff { days_before, time: time.TimeOfDay { hour, minute: 0, second: 0, ms: 0 } }
}

pub fn plan_with(counts: [(Str, Count)]) -> Plan {
  Plan {
    cutoff: cutoff_at(1, 18),
    batches: counts.map(((flavor, count)) => Batch { flavor, count }),
  }
}

// ## A day with no server

pub const morning = Moment.epoch()
pub const evening = Moment.epoch() + 10h
pub const no_labels: Labels = Map()

// Its cutoff is in the evening.
pub fn bake_of(counts: [(Str, Count)]) -> Bake {
  Bake(evening, Map.of(counts, ((flavor, count)) => (Text(flavor), count)))
}

// These two act in the morning, in a shop that has no labels and offers only the day's menu.
pub fn place_box(edit bake: Bake, wishes: Wishes) -> Int {
  bake.place(wishes, morning, [], no_labels)
}

pub fn change_box(edit bake: Bake, number: Int, wishes: Wishes) {
  bake.change(number, wishes, morning, [], no_labels)
}

// ## Shops to start from

// Posts a small menu for Tuesday, whose cutoff is in nine hours. Returns the admin.
pub fn open_shop() -> TestClient {
  admin = signed_in("admin")
  admin.send(Server.flavors.add_classics())
  post_day(admin, tuesday, [(glazed, 20), (jam, 9), (lemon, 3), (maple, 2)])
  admin
}

// Ann insists on both Maples and rules out Lemon. Bo accepts only Lemon and Maple, so he'll get the
// three Lemons and be three short. Returns the admin, Ann and Bo.
pub fn two_orders() -> (TestClient, TestClient, TestClient) {
  (admin, ann, bo) = (open_shop(), joined("ann"), joined("bo"))
  _ = ann.send(ordering("Ann", six([maple, maple], nevers: [lemon])))
  _ = bo.send(ordering("Bo", six(nevers: [glazed, jam])))
  (admin, ann, bo)
}

// Labels Glazed, Lemon and Maple, and posts these counts for Tuesday. Returns the admin and Ann.
pub fn labeled_shop(counts: [(Str, Count)]) -> (TestClient, TestClient) {
  admin = open_shop()
  for flavor in [glazed, lemon] { set_label(admin, flavor, some([:wheat])) }
  set_label(admin, maple, some([:wheat, :tree_nuts]))
  set_counts(admin, counts)
  (admin, joined("ann"))
}

// Posts 24 Glazed and 12 Lemon, both labeled wheat. Returns the admin and Ann.
pub fn two_trays() -> (TestClient, TestClient) { labeled_shop([(glazed, 24), (lemon, 12)]) }

// Posts the same menu for Tuesday and Wednesday. Returns the admin and Ann.
pub fn two_days() -> (TestClient, TestClient) {
  counts: [(Str, Count)] = [(glazed, 24), (lemon, 12), (maple, 12)]
  (admin, ann) = labeled_shop(counts)
  post_day(admin, wednesday, counts)
  (admin, ann)
}

// ## Reading from the server

pub fn details(staff: TestClient) -> DayDetails { staff.send(Server.kitchen.day_details(tuesday)) }

pub fn seen_box(staff: TestClient, number: Int, day: Date = tuesday) -> Seen<KitchenBox> {
  boxes = staff.send(Server.kitchen.day_details(day)).boxes
  Seen.of(boxes.first_where(box => box.number == number) else fail calls.not_found())
}

pub fn baking(staff: TestClient) -> List<Int> { details(staff).trays.map(tray => tray.baking) }

pub fn left_on_menu(anyone: TestClient, flavor: Str) -> Int? {
  anyone.send(Server.menu.for_day(tuesday)).items.first_where(it => it.flavor.name == flavor)?.left
}

pub fn suggested(staff: TestClient) -> List<(Text, Int)> {
  batches = staff.send(Server.days.suggestion()).plan.batches
  batches.filter(it => it.count > 0).map(it => (it.flavor, Int(it.count)))
}

pub fn saved_flavor(staff: TestClient, name: Str) -> Flavor {
  staff.send(Server.flavors.list()).first_where(it => it.name == name) else never
}

// ## Calls that a scene may send later, race or expect to fail

pub fn ordering(name: Str, wishes: Wishes) -> calls.ExportCall<Int> {
  Server.orders.place(tuesday, OrderForm { wishes, name })
}

pub fn taking(gone: Gone, flavor: Str) -> calls.ExportCall<()> {
  Server.days.take_off(tuesday, flavor, gone)
}

pub fn swapping(staff: TestClient, number: Int, given: Str, taken: Str) -> calls.ExportCall<()> {
  surprises = Seen.of(seen_box(staff, number).value.surprises)
  Server.review.swap(tuesday, number, surprises, given, taken)
}

pub fn marking(staff: TestClient, number: Int, progress: Progress) -> calls.ExportCall<()> {
  Server.packing.set_progress(tuesday, seen_box(staff, number), progress)
}

// Like the page, this leaves the label out of its edit and sends a correction.
pub fn relabeling(
  staff: TestClient,
  name: Str,
  contains: List<Allergen>?,
) -> calls.ExportCall<Flavor> {
  was = saved_flavor(staff, name)
  added = contains else []
  removed = (was.contains else []).filter(allergen => not added.has(allergen))
  correction = Correction { added, removed, says_none: contains?.size == 0 }
  Server.flavors.update(name, Edit.of(was, was), correction)
}

// ## Steps through the server

pub fn post_day(staff: TestClient, day: Date, counts: [(Str, Count)]) {
  _ = staff.send(Server.days.post(NewDay { day, plan: plan_with(counts) }))
}

// This agrees to whatever the change undoes.
pub fn edit_plan(staff: TestClient, change: fn(edit Plan)) {
  was = staff.send(Server.days.plan(tuesday))
  var edited = copy was
  change(edit edited)
  agreed = staff.send(Server.days.fill_at_stake(tuesday))
  _ = staff.send(Server.days.update(tuesday, Edit.of(was, edited), agreed))
}

pub fn set_counts(staff: TestClient, counts: [(Str, Count)]) {
  edit_plan(staff, plan => { plan.batches = plan_with(counts).batches })
}

pub fn set_cutoff(staff: TestClient, days_before: Int, hour: Int) {
  edit_plan(staff, plan => { plan.cutoff = cutoff_at(days_before, hour) })
}

pub fn set_label(staff: TestClient, name: Str, contains: List<Allergen>?) {
  _ = staff.send(relabeling(staff, name, contains))
}

pub fn set_retired(staff: TestClient, name: Str, is_retired: Bool) {
  was = saved_flavor(staff, name)
  _ = staff.send(Server.flavors.update(name, Edit.of(was, Flavor { ..was, is_retired })))
}

pub fn close_now(staff: TestClient) {
  staff.send(Server.review.close_early(tuesday, Seen.of(details(staff).summary.cutoff)))
}

pub fn confirm_fill(staff: TestClient) {
  staff.send(Server.review.confirm(tuesday, Seen.of(details(staff).fingerprint)))
}

pub fn cancel_box(staff: TestClient, day: Date, number: Int, reason: Reason) {
  staff.send(Server.packing.cancel(day, seen_box(staff, number, day), reason))
}

// ## Steps on the page

pub const how_many: Str = "How many have gone?"

pub fn by_flavor(staff: TestClient) -> BrowserTab {
  tab = staff.open_tab(kitchen_day)
  tab.click("By flavor")
  tab
}

pub fn take_off(tab: BrowserTab, typed: Str, flavor: Str) {
  tab.click("Take off {flavor}")
  tab.type(how_many, typed)
  tab.click("Take them off")
}

// Sam opens Lemon Drizzle, which is labeled wheat. Returns his tab, and Tia.
pub fn open_lemon() -> (BrowserTab, TestClient) {
  (tia, _) = labeled_shop([(glazed, 24), (lemon, 12)])
  sam = invited("sam", :staff).0.open_tab("/flavors")
  sam.click("Edit {lemon}")
  (sam, tia)
}

// A save that's stopped leaves its dialog open. This fails if it takes more presses than these.
pub fn press_until_closed(tab: BrowserTab, button: Str, at_most: Int) {
  for _ in 0..at_most {
    if tab.count(css("dialog")) > 0 { tab.click(button) }
  }

  expect tab.count(css("dialog")) == 0
}
