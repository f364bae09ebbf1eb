// The forms that post a day and change it.
import calls { Edit }
import editing { Draft }
import form_state
import locale
import router
import time { Date }
import widgets/dialog
import ../../share/day { LocalCutoff, Plan }
import ../../src/days
import ../../src/shop
import ./doughnut { FlavorPicture }
import ./flavors_screen { NoFlavors }
import ./layout { Field, Shell }
import ./wording

view NewDayScreen() at "/kitchen/new" in Shell {
  live suggestion = await Server.days.suggestion()
  var draft = Draft<days.NewDay>.blank().preset((edit new) => new.set(@suggestion))

  <title>"Post a day"</title>
  <main class="flow">
    <hgroup><h1>"Post a day"</h1><p>"Customers can order as soon as it's posted."</p></hgroup>
    if @suggestion.plan.batches.is_empty() {
      <NoFlavors/>
    } else {
      <form
        edits={edit @draft}
        key={1}
        on.submit={
          day = await Server.days.post(form)
          router.push("/kitchen/{day}")
        }
      >
        <PlanFields plan={edit @draft.plan}>
          <Field label="Pickup day" type="date" value={edit @draft.day} required/>
        </PlanFields>
        <footer>
          <button type="button" on.click={router.push("/kitchen")}>"Cancel"</button>
          <button class="primary">"Post this day"</button>
        </footer>
      </form>
    }
  </main>
}

view PlanScreen(day: Date) at "/kitchen/{day}/plan" in Shell {
  live plan = await Server.days.plan(day)
  live at_stake = await Server.days.fill_at_stake(day)
  var draft = Draft.of(@plan)

  // The form itself only minds a change once typing has begun, so this notes each from the start.
  var last_heard = @plan
  var recounted = Set<Text>()  // since the form was opened, or last refused
  var shown_cutoff = @plan.cutoff

  task note_recounts {
    restart on @plan

    for batch in @plan.batches + @last_heard.batches {
      if count_in(@plan, batch.flavor) != count_in(@last_heard, batch.flavor) {
        @recounted.add(batch.flavor)
      }
    }

    @last_heard = @plan
  }

  fn refuse_as_out_of_date() {
    var news = @recounted.map(flavor => "{flavor} is now {count_in(@plan, flavor)}.")
    if @plan.cutoff != @shown_cutoff { news.push(cutoff_news(@plan.cutoff)) }
    (@recounted, @shown_cutoff) = (Set(), @plan.cutoff)
    fail calls.invalid(
      "That wasn't saved, because a count has changed since you opened it. {news.join(" ")} Please check it and try again."
    )
  }

  fn save(change: Edit<Plan>) {
    // This is read before asking, since the answer doesn't cover a swap that's made meanwhile.
    asked_about = @at_stake
    if asked_about is not none and not await may_replan(@plan, form_state.typed(change)) { return }
    await Server.days.update(day, change, asked_about)
    router.push("/kitchen/{day}")
  }

  <title>"Counts and cutoff"</title>
  <main class="flow">
    <hgroup>
      <h1>"Counts for {wording.day_name(day)}"</h1>
      <p>
        "Once orders have closed, new counts fill the unpacked boxes afresh, and a new cutoff opens orders again."
      </p>
    </hgroup>
    <form
      edits={edit @draft}
      key={day}
      on.submit={
        (typed, shown) = (copy @draft, copy @plan)
        if @recounted.is_empty() {
          {
            await save(form)
            return
          } catch error {
            await next_draw()  // The refusal may have brought news of a count.
            if error.code != "changed_elsewhere" or @recounted.is_empty() { fail error }
          }
        } else {
          _ = await Server.days.plan(day)  // This brings @plan up to date, so one refusal covers it all.
        }

        // Starting over from the new counts keeps the form from stopping the next press as well.
        form.reset()
        await next_draw()
        type_again(edit @draft, typed, shown)
        refuse_as_out_of_date()
      }
    >
      <PlanFields plan={edit @draft}/>
      <footer>
        <button type="button" on.click={router.push("/kitchen/{day}")}>"Cancel"</button>
        <button class="primary">"Save"</button>
      </footer>
    </form>
  </main>
}

fn count_in(plan: Plan, flavor: Str) -> Int {
  plan.batches.first_where(batch => batch.flavor == flavor)?.count else 0
}

// Enters each part of `typed` that isn't as it was in `shown`.
fn type_again(edit draft: Draft<Plan>, typed: Draft<Plan>, shown: Plan) {
  if typed.cutoff.days_before.value() != shown.cutoff.days_before {
    draft.cutoff.days_before = typed.cutoff.days_before
  }

  if typed.cutoff.time.value() != shown.cutoff.time { draft.cutoff.time = typed.cutoff.time }
  for edit batch in draft.batches {
    entry = typed.batches.first_where(it => it.flavor.text() == batch.flavor.text()) else continue
    if entry.count.value() != count_in(shown, batch.flavor.text()) { batch.count = entry.count }
  }
}

fn cutoff_news(cutoff: LocalCutoff) -> Text {
  "Orders now close {days_before_text(cutoff.days_before).lower_ascii()}, at {locale.time(cutoff.time)}."
}

// Asks about whatever this edit would undo on a closed day.
fn may_replan(was: Plan, edited: Plan) -> Bool {
  if edited == was { return true }
  (title, detail, accept) = if edited.cutoff != was.cutoff {
    (
      "Take orders again?",
      "The fill is dropped, with any swaps, and orders open again until the new cutoff.",
      "Save and open orders",
    )
  } else {
    (
      "Fill the boxes again?",
      "The unpacked boxes are filled afresh, and any swaps in them are lost.",
      "Save and fill afresh",
    )
  }

  await dialog.confirm(
    "Orders have closed. {title}",
    detail: detail,
    accept: accept,
    decline: "Don't save",
    is_destructive: true,
  )
}

view PlanFields(edit plan: Draft<Plan>, children: view()) {
  live total = @plan.batches.sum(batch => Int(batch.count.value() else 0))

  <div class="card when">children() <CutoffFields cutoff={edit @plan.cutoff}/></div>
  <h2>"How many of each?"</h2>
  <div class="batches">
    for i, batch in @plan.batches {
      <div class="card batch">
        <label class.is-faded={batch.count.value() == 0}>
          <FlavorPicture name={batch.flavor.text()}/>
          <span>{batch.flavor.text()}</span>
          <input type="number" min="0" value={edit @plan.batches[i].count} required/>
        </label>
      </div>
    }
  </div>
  <output>
    "{@total.with_noun("doughnut", "doughnuts")} in all, enough for {@total / 12} dozen. A flavor at 0 stays off the menu."
  </output>
}

view CutoffFields(edit cutoff: Draft<LocalCutoff>) {
  live details = Server.shop.details()
  live choices = Set.of([0, 1, 2, 3, 7, @cutoff.days_before.value() else 1])

  <label>
    "Orders close"
    <select value={edit @cutoff.days_before}>
      for count in @choices { <option value="{count}">{days_before_text(count)}</option> }
    </select>
  </label>
  <Field label="Cutoff time" type="time" value={edit @cutoff.time} required/>
  if @details?.time_zone is some(zone) and zone != locale.zone_name() {
    <p class="alert warning">
      "This time is in the shop's time zone, {zone}, which isn't this device's. An admin can change that in Shop settings."
    </p>
  }
}

fn days_before_text(count: Int) -> Text {
  match count {
    0 => "On the day"
    1 => "The day before"
    else => "{count} days before"
  }
}
