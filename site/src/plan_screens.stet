// The forms that post a day and change it.
import calls { Edit }
import editing { Draft }
import locale
import router
import time { Date }
import ../../share/day { LocalCutoff, Plan }
import ../../src/days
import ../../src/shop
import ./doughnut { FlavorPicture }
import ./flavors_screen { NoFlavors }
import ./layout { Field, Shell }
import ./plan_changes { watch_plan }
import ./plan_saving { save_plan }
import ./wording

view NewDayScreen() at "/kitchen/new" in Shell {
  live suggestion = await Server.days.suggestion()
  var draft = Draft<days.NewDay>.blank().preset((edit new) => new.set(@suggestion))

  <title>"Post a day"</title>
  <main class="flow">
    <hgroup><h1>"Post a day"</h1><p>"Customers can order as soon as it's posted."</p></hgroup>
    if @suggestion.plan.batches.is_empty() {
      <NoFlavors/>
    } else {
      <form
        edits={edit @draft}
        key={1}
        on.submit={
          day = await Server.days.post(form)
          router.push("/kitchen/{day}")
        }
      >
        <PlanFields plan={edit @draft.plan}>
          <Field label="Pickup day" type="date" value={edit @draft.day} required/>
        </PlanFields>
        <footer>
          <button type="button" on.click={router.push("/kitchen")}>"Cancel"</button>
          <button class="primary">"Post this day"</button>
        </footer>
      </form>
    }
  </main>
}

view PlanScreen(day: Date) at "/kitchen/{day}/plan" in Shell {
  live plan = await Server.days.plan(day)
  live at_stake = await Server.days.fill_at_stake(day)
  live watch = watch_plan(day, @plan, "counts")

  // A form that gives its own Edit only minds a change once typing has begun, and never shows what
  // it was. So this one gives a plain plan.
  // allow(unchecked-edit): `save_plan` makes the Edit, once it has told of every change.
  var draft = Draft.of(@plan)

  fn save(typed: Plan) { await save_plan(day, @plan, typed, @at_stake, @watch) }

  <title>"Counts and cutoff"</title>
  <main class="flow">
    <hgroup>
      <h1>"Counts for {wording.day_name(day)}"</h1>
      <p>
        "Once orders have closed, new counts fill the unpacked boxes afresh, and a new cutoff opens orders again."
      </p>
    </hgroup>
    <form id="counts" edits={edit @draft} key={day} on.submit={await save(form)}>
      <PlanFields plan={edit @draft}/>
      <footer>
        <button type="button" on.click={router.push("/kitchen/{day}")}>"Cancel"</button>
        <button class="primary">"Save"</button>
      </footer>
    </form>
  </main>
}

view PlanFields(edit plan: Draft<Plan>, children: view()) {
  live total = @plan.batches.sum(batch => Int(batch.count.value() else 0))

  <div class="card when">children() <CutoffFields cutoff={edit @plan.cutoff}/></div>
  <h2>"How many of each?"</h2>
  <div class="batches">
    for i, batch in @plan.batches {
      <div class="card batch">
        <label class.is-faded={batch.count.value() == 0}>
          <FlavorPicture name={batch.flavor.text()}/>
          <span>{batch.flavor.text()}</span>
          <input type="number" min="0" value={edit @plan.batches[i].count} required/>
        </label>
      </div>
    }
  </div>
  <output>
    "{@total.with_noun("doughnut", "doughnuts")} in all, enough for {@total / 12} dozen. A flavor at 0 stays off the menu."
  </output>
}

view CutoffFields(edit cutoff: Draft<LocalCutoff>) {
  live details = Server.shop.details()
  live choices = Set.of([0, 1, 2, 3, 7, @cutoff.days_before.value() else 1])

  <label>
    "Orders close"
    <select value={edit @cutoff.days_before}>
      for count in @choices {
        <option value="{count}">{wording.days_before(count)}</option>
      }
    </select>
  </label>
  <Field label="Cutoff time" type="time" value={edit @cutoff.time} required/>
  if @details?.time_zone is some(zone) and zone != locale.zone_name() {
    <p class="alert warning">
      "This time is in the shop's time zone, {zone}, which isn't this device's. An admin can change that in Shop settings."
    </p>
  }
}
