// What colleagues change while a counts form is open. Its editor has to be told of any count that's
// changed since they opened it, and of a cutoff that's changed since they began typing.
import calls { CallError }
import form_state
import locale
import time { Date }
import ../../share/day { Plan }
import ../../src/days
import ./wording

data Changes { recounted: Set<Text> = Set(), is_cutoff_moved: Bool = false }

fn Changes.note(edit self, was: Plan, now: Plan, has_typed: Bool) {
  for batch in now.batches + was.batches {
    if count_in(now, batch.flavor) != count_in(was, batch.flavor) { @recounted.add(batch.flavor) }
  }

  if now.cutoff != was.cutoff and has_typed { @is_cutoff_moved = true }
}

fn Changes.refusal(self, plan: Plan) -> CallError {
  var news = @recounted.map(flavor => "{flavor} is now {count_in(plan, flavor)}.")
  if @is_cutoff_moved {
    day = wording.days_before(plan.cutoff.days_before).lower_ascii()
    news.push("Orders now close {day}, at {locale.time(plan.cutoff.time)}.")
  }

  calls.invalid(
    "That wasn't saved, because this day has changed since you opened it. {news.join(" ")} Please check it and try again."
  )
}

fn count_in(plan: Plan, flavor: Str) -> Int {
  plan.batches.first_where(batch => batch.flavor == flavor)?.count else 0
}

// Keeps each change to `plan` until it's been told. A new plan only reaches this when the page is
// drawn, so both functions wait for a draw before they look.
pub helper watch_plan(day: Date, plan: Plan, form_id: Str) {
  var last_heard = plan
  var untold = Changes {}

  task note_changes {
    restart on plan

    @untold.note(@last_heard, plan, form_state.is_dirty(form_id))
    @last_heard = plan
  }

  pub fn has_untold() -> Bool {
    await next_draw()
    @untold != Changes {}
  }

  // Returns a refusal that tells of them, after which they count as told.
  pub fn tell() -> CallError {
    _ = await Server.days.plan(day)  // This renews `plan`, so that one refusal covers every change.
    await next_draw()
    refusal = @untold.refusal(@last_heard)
    @untold = Changes {}
    refusal
  }
}
