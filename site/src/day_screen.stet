// One day in the kitchen.
import icons { Icon }
import page
import router
import time { Date }
import extra/data_table { actions_column, column }
import widgets/dialog
import widgets/tabs
import ../../src/days
import ../../src/kitchen { DaySummary, Tray }
import ./doughnut { FlavorPicture }
import ./kitchen_boxes { KitchenBoxes }
import ./layout { Shell }
import ./next_step { NextStep }
import ./take_off_dialog { TakeOffDialog }
import ./wording

type Section = boxes | trays

view DayScreen(day: Date, edit show: Section = :boxes) at "/kitchen/{day}" in Shell {
  live details = await Server.kitchen.day_details(day)

  fn remove() {
    if await dialog.confirm(
      "Remove {wording.day_name(day)}?",
      accept: "Remove",
      is_destructive: true,
    ) {
      await Server.days.remove(day, page.uuid())
      router.replace("/kitchen")
    }
  }

  <title>"Kitchen: {wording.day_name(day)}"</title>
  <main class="flow">
    <header>
      <hgroup>
        <h1>{wording.day_name(day)}</h1>
        <p>"Cutoff: {wording.deadline(@details.summary.cutoff)}"</p>
      </hgroup>
      if @details.may_remove {
        <button class="ghost" on.click={await remove()}>"Remove this day"</button>
      }
      if @details.summary.stage is not :confirmed {
        <a class="button screen-only" href="/kitchen/{day}/plan">
          <Icon name={icons.pencil}/>"Counts and cutoff"
        </a>
      }
    </header>
    <NextStep details={@details}/>
    <Figures summary={@details.summary}/>
    <tabs.Tabs
      id="day"
      class="screen-only"
      aria-label="Show"
      items={Section.all}
      selected={@show}
      on.select={@show = value}
    >
      view label(section) {
        match section {
          :boxes if @details.summary.stage is :confirmed => "Packing lists"
          :boxes => "By box"
          :trays => "By flavor"
        }
      }
    </tabs.Tabs>
    <tabs.Panel id="day">
      match @show {
        :boxes => <KitchenBoxes details={@details}/>
        :trays => <Trays day={day} trays={@details.trays}/>
      }
    </tabs.Panel>
  </main>
}

view Figures(summary: DaySummary) {
  <dl class="stats screen-only">
    <div><dt>"Boxes"</dt><dd>"{summary.boxes}"</dd></div>
    <div>
      <dt>"Doughnuts ordered"</dt>
      <dd class.danger={summary.spaces > summary.doughnuts}>
        "{summary.spaces} of {summary.doughnuts}"
      </dd>
    </div>
    if summary.stage is not :ordering {
      <div>
        <dt>"Flagged spaces"</dt><dd class.danger={summary.flagged > 0}>"{summary.flagged}"</dd>
      </div>
    }
    if summary.held > 0 {
      <div><dt>"On hold"</dt><dd class="danger">"{summary.held}"</dd></div>
    }
    if summary.stage is :confirmed {
      <div><dt>"Packed"</dt><dd>"{summary.packed} of {summary.boxes}"</dd></div>
      <div><dt>"Picked up"</dt><dd>"{summary.collected} of {summary.boxes}"</dd></div>
    }
  </dl>
}

view Trays(day: Date, trays: List<Tray>) {
  var taking_off: Text? = none  // the flavor whose dialog is open
  live columns = [
    column("flavor", "Flavor"), column("baking", "Baking"), column("must_haves", "Must-haves"),
    column("surprises", "Surprises"), column("spare", "Spare"), actions_column("Actions", 112),
  ]
  live table = data_table.table(trays, tray => tray.flavor, @columns, default_sort: "flavor")

  <data_table.Table table={@table} label="Flavors">
    view cell(tray, field) {
      match field {
        "flavor" => <span class="row tray"><FlavorPicture name={tray.flavor}/>{tray.flavor}</span>
        "actions" => <button
          class="screen-only"
          aria-label="Take off {tray.flavor}"
          on.click={@taking_off = tray.flavor}
        >
          "Take off"
        </button>
        else => "{@table.cell_text(tray, field)}"
      }
    }
  </data_table.Table>
  if trays.size > 25 { <data_table.Footer table={@table}/> }
  if @taking_off is some(flavor) {
    <TakeOffDialog day={day} flavor={flavor} trays={trays} on.close={@taking_off = none}/>
  }
}
