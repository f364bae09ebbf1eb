// Saving a counts form.
import calls { Edit }
import router
import time { Date }
import widgets/dialog
import ../../share/day { Plan }
import ../../src/days { Fill }
import ./plan_changes { watch_plan }

// `was` and `at_stake` are as the page had them when Save was pressed. They're kept through each
// wait, so that the server refuses the save if either has changed by the time that it arrives.
pub fn save_plan(day: Date, take was: Plan, typed: Plan, take at_stake: Fill?, watch: watch_plan) {
  if await watch.has_untold() { fail await watch.tell() }
  if at_stake is not none and not await may_replan(was, typed) { return }

  await Server.days.update(day, Edit.of(was, typed), at_stake) catch error {
    // The page hadn't heard of this change in time. Telling it now saves a second refusal.
    if error.code == "changed_elsewhere" and await watch.has_untold() { fail await watch.tell() }
    fail error
  }

  router.push("/kitchen/{day}")
}

// Asks about whatever this edit would undo on a closed day.
fn may_replan(was: Plan, edited: Plan) -> Bool {
  if edited == was { return true }
  (title, detail, accept) = if edited.cutoff != was.cutoff {
    (
      "Take orders again?",
      "The fill is dropped, with any swaps, and orders open again until the new cutoff.",
      "Save and open orders",
    )
  } else {
    (
      "Fill the boxes again?",
      "The unpacked boxes are filled afresh, and any swaps in them are lost.",
      "Save and fill afresh",
    )
  }

  await dialog.confirm(
    "Orders have closed. {title}",
    detail: detail,
    accept: accept,
    decline: "Don't save",
    is_destructive: true,
  )
}
