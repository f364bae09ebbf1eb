// The dialogs that add a flavor and edit one.
import calls { Edit }
import editing { Draft }
import page
import widgets/dialog
import ../../share/allergens { Allergen, Correction, toggled }
import ../../share/flavor { Flavor, Icing, Look, Shape, Topping }
import ../../src/flavors
import ../../src/kitchen { ClashingBox }
import ./allergen_views { AllergenBoxes }
import ./doughnut { Doughnut }
import ./layout { Field }

pub view NewFlavor(on.close) {
  var draft = Draft<Flavor>.blank()
  var opening = page.uuid()

  fn add(flavor: Flavor) {
    await Server.flavors.add(flavor, @opening)
    on.close()
  }

  <dialog.Dialog aria-label="New flavor" on.close={on.close()}>
    <form edits={edit @draft} key={1} on.submit={await add(form)}>
      <h2>"New flavor"</h2>
      <label>
        "Name"
        <input aria-label="Name" value={edit @draft.name} required autofocus/>
        <small>"This can't be changed later, since customers rule flavors out by name."</small>
      </label>
      <FlavorFields flavor={edit @draft}>
        <LabelFields contains={@draft.contains.value()} on.choose={@draft.contains.set(value)}/>
      </FlavorFields>
      <footer>
        <button type="button" on.click={on.close()}>"Cancel"</button>
        <button class="primary">"Add flavor"</button>
      </footer>
    </form>
  </dialog.Dialog>
}

// Once it's saved, this sends the boxes that the flavor clashes in.
pub view FlavorEditor(flavor: Flavor, on.close: List<ClashingBox>) {
  var draft = Draft.of(flavor)
  var opening = page.uuid()
  var correction = Correction {}
  live label = @correction.applied_to(flavor.contains)

  // If an allergen leaves the saved label and is put back, they haven't taken that one off.
  task forget_removals {
    restart on flavor.contains

    @correction.removed.retain(allergen => flavor.contains?.has(allergen) == true)
  }

  fn save(change: Edit<Flavor>) {
    await Server.flavors.update(flavor.name, change, @correction, @opening)
    boxes = await Server.kitchen.clashing_boxes(flavor.name)
    await on.close(boxes)
  }

  <dialog.Dialog aria-label={flavor.name} on.close={on.close([])}>
    <form edits={edit @draft} key={flavor.name} on.submit={await save(form)}>
      <h2>{flavor.name}</h2>
      <FlavorFields flavor={edit @draft}>
        <LabelFields
          contains={@label}
          on.choose={@correction = @correction.after(@label else [], value)}
        />
      </FlavorFields>
      <label>
        <input type="checkbox" role="switch" checked={edit @draft.is_retired}/>
        "Retire it from new menus"
      </label>
      <footer>
        <button type="button" on.click={on.close([])}>"Cancel"</button>
        <button class="primary">"Save"</button>
      </footer>
    </form>
  </dialog.Dialog>
}

// `children` are the label's fields.
view FlavorFields(edit flavor: Draft<Flavor>, children: view()) {
  <Field label="Description" value={edit @flavor.description}/>
  children()
  <div class="look-picker">
    <Doughnut look={@flavor.look.value() else Look {}}/>
    <label>
      "Shape"
      <select value={edit @flavor.look.shape}>
        for shape in Shape.all { <option value={shape.name}>{shape.name}</option> }
      </select>
    </label>
    <label>
      "Icing"
      <select value={edit @flavor.look.icing}>
        for icing in Icing.all { <option value={icing.name}>{icing.name}</option> }
      </select>
    </label>
    <label>
      "Topping"
      <select value={edit @flavor.look.topping}>
        for topping in Topping.all { <option value={topping.name}>{topping.name}</option> }
      </select>
    </label>
  </div>
}

// Only ticking "None of these" gives an empty label, so that it's never chosen by default.
view LabelFields(contains: List<Allergen>?, on.choose: List<Allergen>?) {
  fn tick(allergen: Allergen, is_ticked: Bool) {
    ticked = toggled(contains else [], allergen, is_ticked)
    on.choose(if ticked.is_empty() { none } else { some(ticked) })
  }

  <fieldset>
    <legend>"Contains"</legend>
    <AllergenBoxes ticked={contains else []} on.tick={tick(value.0, value.1)}>
      <label>
        <input
          type="checkbox"
          checked={contains?.size == 0}
          on.change={on.choose(if checked { some([]) } else { none })}
        />
        "None of these"
      </label>
    </AllergenBoxes>
    if contains is none {
      <small class="warning">"Until you choose, it counts as containing all seven."</small>
    }
  </fieldset>
}
