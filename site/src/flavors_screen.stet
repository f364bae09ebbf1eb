// Where staff keep the shop's list of flavors.
import icons { Icon }
import ../../share/flavor { Flavor }
import ../../src/flavors
import ../../src/kitchen { ClashingBox }
import ./allergen_views { FlavorLabel }
import ./clashing_boxes { ClashingBoxes }
import ./doughnut { Doughnut }
import ./flavor_forms { FlavorEditor, NewFlavor }
import ./layout { Shell }

view FlavorsScreen() at "/flavors" in Shell {
  live all_flavors = await Server.flavors.to_manage()
  var is_adding = false

  <title>"Flavors"</title>
  <main class="flow">
    <header>
      <hgroup>
        <h1>"Flavors"</h1>
        <p>"Everything the shop can make. Each day's menu is picked from these."</p>
      </hgroup>
      <button class="primary" on.click={@is_adding = true}>
        <Icon name={icons.plus}/>"New flavor"
      </button>
    </header>
    if @all_flavors.is_empty() { <NoFlavors/> }
    <ul class="flavor-grid">
      for flavor in @all_flavors { <FlavorCard flavor={flavor}/> }
    </ul>
    if @is_adding { <NewFlavor on.close={@is_adding = false}/> }
  </main>
}

pub view NoFlavors() {
  <div class="empty">
    <p>"There are no flavors yet. Add your own under Flavors, or start with ours."</p>
    <button type="button" on.click={await Server.flavors.add_classics()}>
      "Add twelve classics"
    </button>
  </div>
}

view FlavorCard(flavor: Flavor) {
  var is_editing = false
  var clashing = List<ClashingBox>()

  <li class="card flavor" class.is-faded={flavor.is_retired}>
    <Doughnut look={flavor.look}/>
    <h3>{flavor.name}</h3>
    <p>{flavor.description}</p>
    <FlavorLabel contains={flavor.contains}/>
    if flavor.is_retired { <span class="badge">"Retired"</span> }
    <button class="small" aria-label="Edit {flavor.name}" on.click={@is_editing = true}>
      "Edit"
    </button>
    if @is_editing {
      <FlavorEditor flavor={flavor} on.close={(@is_editing, @clashing) = (false, value)}/>
    }
    if not @clashing.is_empty() {
      <ClashingBoxes flavor={flavor.name} boxes={@clashing} on.close={@clashing = []}/>
    }
  </li>
}
