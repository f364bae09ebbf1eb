// The dialogs that add a flavor and edit one.
import editing { Draft }
import widgets/dialog
import ../../share/allergens { Allergen, toggled }
import ../../share/flavor { Flavor, Icing, Look, Shape, Topping }
import ../../src/flavors
import ../../src/kitchen { ClashingBox }
import ./allergen_views { AllergenBoxes }
import ./doughnut { Doughnut }
import ./layout { Field }

pub view NewFlavor(on.close) {
  var draft = Draft<Flavor>.blank()

  <dialog.Dialog aria-label="New flavor" on.close={on.close()}>
    <form
      edits={edit @draft}
      key={1}
      on.submit={
        await Server.flavors.add(form)
        on.close()
      }
    >
      <h2>"New flavor"</h2>
      <label>
        "Name"
        <input aria-label="Name" value={edit @draft.name} required autofocus/>
        <small>"This can't be changed later, since customers rule flavors out by name."</small>
      </label>
      <FlavorFields flavor={edit @draft}/>
      <footer>
        <button type="button" on.click={on.close()}>"Cancel"</button>
        <button class="primary">"Add flavor"</button>
      </footer>
    </form>
  </dialog.Dialog>
}

// Once it's saved, this sends the boxes that the flavor clashes in.
pub view FlavorEditor(flavor: Flavor, on.close: List<ClashingBox>) {
  var draft = Draft.of(flavor)

  <dialog.Dialog aria-label={flavor.name} on.close={on.close([])}>
    <form
      edits={edit @draft}
      key={flavor.name}
      on.submit={
        await Server.flavors.update(flavor.name, form)
        boxes = await Server.kitchen.clashing_boxes(flavor.name)
        await on.close(boxes)
      }
    >
      <h2>{flavor.name}</h2>
      <FlavorFields flavor={edit @draft}/>
      <label>
        <input type="checkbox" role="switch" checked={edit @draft.is_retired}/>
        "Retire it from new menus"
      </label>
      <footer>
        <button type="button" on.click={on.close([])}>"Cancel"</button>
        <button class="primary">"Save"</button>
      </footer>
    </form>
  </dialog.Dialog>
}

view FlavorFields(edit flavor: Draft<Flavor>) {
  <Field label="Description" value={edit @flavor.description}/>
  <LabelFields contains={@flavor.contains.value()} on.choose={@flavor.contains.set(value)}/>
  <div class="look-picker">
    <Doughnut look={@flavor.look.value() else Look {}}/>
    <label>
      "Shape"
      <select value={edit @flavor.look.shape}>
        for shape in Shape.all { <option value={shape.name}>{shape.name}</option> }
      </select>
    </label>
    <label>
      "Icing"
      <select value={edit @flavor.look.icing}>
        for icing in Icing.all { <option value={icing.name}>{icing.name}</option> }
      </select>
    </label>
    <label>
      "Topping"
      <select value={edit @flavor.look.topping}>
        for topping in Topping.all { <option value={topping.name}>{topping.name}</option> }
      </select>
    </label>
  </div>
}

// Only ticking "None of these" gives an empty label, so that it's never chosen by default.
view LabelFields(contains: List<Allergen>?, on.choose: List<Allergen>?) {
  fn tick(allergen: Allergen, is_ticked: Bool) {
    ticked = toggled(contains else [], allergen, is_ticked)
    on.choose(if ticked.is_empty() { none } else { some(ticked) })
  }

  <fieldset>
    <legend>"Contains"</legend>
    <AllergenBoxes ticked={contains else []} on.tick={tick(value.0, value.1)}>
      <label>
        <input
          type="checkbox"
          checked={contains?.size == 0}
          on.change={on.choose(if checked { some([]) } else { none })}
        />
        "None of these"
      </label>
    </AllergenBoxes>
    if contains is none {
      <small class="warning">"Until you choose, it counts as containing all seven."</small>
    }
  </fieldset>
}
