// The controls that pick must-haves and nevers. Each sends the wishes as they'd then be.
import icons { Icon }
import ../../share/allergens { clashes }
import ../../share/wishes { Wishes, count_of }
import ../../src/flavors
import ../../src/menu { MenuItem }
import ./allergen_views { ClashBadge, FlavorLabel }
import ./doughnut { Doughnut }
import ./menu_screen { LeftBadge }

pub view FlavorChoice(item: MenuItem, wishes: Wishes, on.choose: Wishes) {
  live name = item.flavor.name
  live count = count_of(wishes.must_haves, @name)
  live is_ruled_out = wishes.nevers.has(@name) or clashes(item.flavor.contains, wishes.avoids)
  live can_add =
    not @is_ruled_out and @count < item.left and wishes.must_haves.size < wishes.size.spaces

  <li class="card flavor" class.is-picked={@count > 0} class.is-faded={@is_ruled_out}>
    <Doughnut look={item.flavor.look}/>
    <h3>{@name}</h3>
    <p>{item.flavor.description}</p>
    <FlavorLabel contains={item.flavor.contains}/>
    <ClashBadge flavor={item.flavor} avoids={wishes.avoids}/>
    <LeftBadge left={item.left}/>
    <div class="controls">
      <div class="stepper">
        <button
          type="button"
          class="icon ghost"
          aria-label="One less {@name}"
          disabled={@count == 0}
          on.click={on.choose(wishes.with_count(@name, @count - 1))}
        >
          <Icon name={icons.minus}/>
        </button>
        <b>"{@count}"</b>
        <button
          type="button"
          class="icon ghost"
          aria-label="One more {@name}"
          disabled={not @can_add}
          on.click={on.choose(wishes.with_count(@name, @count + 1))}
        >
          <Icon name={icons.plus}/>
        </button>
      </div>
      <NeverButton name={@name} wishes={wishes} on.choose={on.choose(value)}>"Never"</NeverButton>
    </div>
  </li>
}

// Staff may add one of the shop's other flavors to the day after this box is ordered.
pub view OtherNevers(items: List<MenuItem>, wishes: Wishes, on.choose: Wishes) {
  live all_flavors = Server.flavors.list()
  live others = (@all_flavors else []).filter(flavor => {
    not items.any(item => item.flavor.name == flavor.name)
      and (not flavor.is_retired or wishes.nevers.has(flavor.name))
  })

  if not @others.is_empty() {
    <p class="muted">
      "These aren't on this day's menu, but the baker might add them. You can rule them out too."
    </p>
    <ul class="others">
      for flavor in @others {
        <li>
          <NeverButton name={flavor.name} wishes={wishes} on.choose={on.choose(value)}>
            <Icon name={icons.ban}/>{flavor.name}
          </NeverButton>
          <FlavorLabel contains={flavor.contains}/>
          <ClashBadge flavor={flavor} avoids={wishes.avoids}/>
        </li>
      }
    </ul>
  }
}

view NeverButton(name: Str, wishes: Wishes, on.choose: Wishes, children: view()) {
  live is_never = wishes.nevers.has(name)

  <button
    type="button"
    class="never"
    aria-label="Never {name}"
    aria-pressed={@is_never}
    on.click={on.choose(wishes.with_never(name, not @is_never))}
  >
    children()
  </button>
}
