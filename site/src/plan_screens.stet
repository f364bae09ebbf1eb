// The forms that post a day and change it.
import calls { Edit }
import editing { Draft }
import form_state
import locale
import router
import time { Date }
import widgets/dialog
import ../../share/day { LocalCutoff, Plan }
import ../../src/days
import ../../src/shop
import ./doughnut { FlavorPicture }
import ./flavors_screen { NoFlavors }
import ./layout { Field, Shell }
import ./wording

view NewDayScreen() at "/kitchen/new" in Shell {
  live suggestion = await Server.days.suggestion()
  var draft = Draft<days.NewDay>.blank().preset((edit new) => new.set(@suggestion))

  <title>"Post a day"</title>
  <main class="flow">
    <hgroup><h1>"Post a day"</h1><p>"Customers can order as soon as it's posted."</p></hgroup>
    if @suggestion.plan.batches.is_empty() {
      <NoFlavors/>
    } else {
      <form
        edits={edit @draft}
        key={1}
        on.submit={
          day = await Server.days.post(form)
          router.push("/kitchen/{day}")
        }
      >
        <PlanFields plan={edit @draft.plan}>
          <Field label="Pickup day" type="date" value={edit @draft.day} required/>
        </PlanFields>
        <footer>
          <button type="button" on.click={router.push("/kitchen")}>"Cancel"</button>
          <button class="primary">"Post this day"</button>
        </footer>
      </form>
    }
  </main>
}

view PlanScreen(day: Date) at "/kitchen/{day}/plan" in Shell {
  live plan = await Server.days.plan(day)
  live at_stake = await Server.days.fill_at_stake(day)

  // allow(unchecked-edit): `save` makes the Edit, once it has told of every change since opening.
  var draft = Draft.of(@plan)

  // A form that gives its own Edit only minds a change once typing has begun, and never shows what
  // it was. So this one gives a plain plan, and the changes are noted here until they've been told.
  var last_heard = @plan
  var recounted = Set<Text>()
  var is_cutoff_moved = false

  task note_changes {
    restart on @plan

    for batch in @plan.batches + @last_heard.batches {
      if count_in(@plan, batch.flavor) != count_in(@last_heard, batch.flavor) {
        @recounted.add(batch.flavor)
      }
    }

    if @plan.cutoff != @last_heard.cutoff and form_state.is_dirty("counts") {
      @is_cutoff_moved = true
    }

    @last_heard = @plan
  }

  fn refuse_if_out_of_date() {
    await next_draw()  // The task above has run by then.
    if @recounted.is_empty() and not @is_cutoff_moved { return }

    // This brings @plan up to date, so that one refusal covers every change.
    _ = await Server.days.plan(day)
    await next_draw()
    var news = @recounted.map(flavor => "{flavor} is now {count_in(@plan, flavor)}.")
    if @is_cutoff_moved { news.push(cutoff_news(@plan.cutoff)) }
    (@recounted, @is_cutoff_moved) = (Set(), false)
    fail calls.invalid(
      "That wasn't saved, because this day has changed since you opened it. {news.join(" ")} Please check it and try again."
    )
  }

  fn save(typed: Plan) {
    // These are read before any wait, so that the server refuses a change that's made meanwhile.
    (was, asked_about) = (copy @plan, copy @at_stake)
    await refuse_if_out_of_date()
    if asked_about is not none and not await may_replan(was, typed) { return }
    await Server.days.update(day, Edit.of(was, typed), asked_about) catch error {
      if error.code == "changed_elsewhere" { await refuse_if_out_of_date() }
      fail error
    }

    router.push("/kitchen/{day}")
  }

  <title>"Counts and cutoff"</title>
  <main class="flow">
    <hgroup>
      <h1>"Counts for {wording.day_name(day)}"</h1>
      <p>
        "Once orders have closed, new counts fill the unpacked boxes afresh, and a new cutoff opens orders again."
      </p>
    </hgroup>
    <form id="counts" edits={edit @draft} key={day} on.submit={await save(form)}>
      <PlanFields plan={edit @draft}/>
      <footer>
        <button type="button" on.click={router.push("/kitchen/{day}")}>"Cancel"</button>
        <button class="primary">"Save"</button>
      </footer>
    </form>
  </main>
}

fn count_in(plan: Plan, flavor: Str) -> Int {
  plan.batches.first_where(batch => batch.flavor == flavor)?.count else 0
}

fn cutoff_news(cutoff: LocalCutoff) -> Text {
  "Orders now close {days_before_text(cutoff.days_before).lower_ascii()}, at {locale.time(cutoff.time)}."
}

// Asks about whatever this edit would undo on a closed day.
fn may_replan(was: Plan, edited: Plan) -> Bool {
  if edited == was { return true }
  (title, detail, accept) = if edited.cutoff != was.cutoff {
    (
      "Take orders again?",
      "The fill is dropped, with any swaps, and orders open again until the new cutoff.",
      "Save and open orders",
    )
  } else {
    (
      "Fill the boxes again?",
      "The unpacked boxes are filled afresh, and any swaps in them are lost.",
      "Save and fill afresh",
    )
  }

  await dialog.confirm(
    "Orders have closed. {title}",
    detail: detail,
    accept: accept,
    decline: "Don't save",
    is_destructive: true,
  )
}

view PlanFields(edit plan: Draft<Plan>, children: view()) {
  live total = @plan.batches.sum(batch => Int(batch.count.value() else 0))

  <div class="card when">children() <CutoffFields cutoff={edit @plan.cutoff}/></div>
  <h2>"How many of each?"</h2>
  <div class="batches">
    for i, batch in @plan.batches {
      <div class="card batch">
        <label class.is-faded={batch.count.value() == 0}>
          <FlavorPicture name={batch.flavor.text()}/>
          <span>{batch.flavor.text()}</span>
          <input type="number" min="0" value={edit @plan.batches[i].count} required/>
        </label>
      </div>
    }
  </div>
  <output>
    "{@total.with_noun("doughnut", "doughnuts")} in all, enough for {@total / 12} dozen. A flavor at 0 stays off the menu."
  </output>
}

view CutoffFields(edit cutoff: Draft<LocalCutoff>) {
  live details = Server.shop.details()
  live choices = Set.of([0, 1, 2, 3, 7, @cutoff.days_before.value() else 1])

  <label>
    "Orders close"
    <select value={edit @cutoff.days_before}>
      for count in @choices { <option value="{count}">{days_before_text(count)}</option> }
    </select>
  </label>
  <Field label="Cutoff time" type="time" value={edit @cutoff.time} required/>
  if @details?.time_zone is some(zone) and zone != locale.zone_name() {
    <p class="alert warning">
      "This time is in the shop's time zone, {zone}, which isn't this device's. An admin can change that in Shop settings."
    </p>
  }
}

fn days_before_text(count: Int) -> Text {
  match count {
    0 => "On the day"
    1 => "The day before"
    else => "{count} days before"
  }
}
