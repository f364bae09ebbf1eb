// The fields of an order, beside a picture of the box so far.
import editing { Draft }
import ../../share/allergens { Labels }
import ../../share/flavor { labels_of }
import ../../share/order_form { OrderForm }
import ../../share/wishes { BoxSize, Wishes, count_of }
import ../../src/menu { Menu, MenuItem }
import ./allergen_views { AllergenBoxes }
import ./box_views { BoxContents, BoxPicture }
import ./flavor_choices { FlavorChoice, OtherNevers }
import ./layout { Field }
import ./half_built
import ./wording

// `saved` is what this box has already reserved, and `children` are the form's buttons. The box
// gains the nevers and allergens in `gains_from`, which another tab or device can add to. Those are
// the remembered ones for a new box, and its own saved ones for a box that's being changed.
pub view BoxBuilder(
  edit order: Draft<OrderForm>,
  menu: Menu,
  gains_from: Wishes,
  saved: Wishes? = none,
  children: view(),
) {
  live wishes = @order.wishes.value() else Wishes {}
  live room = menu.room + (saved?.size.spaces else 0)
  live items = menu.items.map(item => MenuItem {
    flavor: item.flavor,
    left: item.left + count_of(saved?.must_haves else [], item.flavor.name),
  })

  live labels = labels_of(menu.items.map(item => item.flavor))

  task gain {
    restart on gains_from, @wishes

    await next_draw()  // A form that has no edit of its own has followed by then.
    gained = @wishes.gaining(gains_from, half_built.unticked_in(@order), @labels)
    if gained != @wishes { choose(gained) }
  }

  fn choose(chosen: Wishes) { half_built.set_wishes(edit @order, chosen) }

  <div class="stack">
    <div class="row progress">
      <div class="segmented" role="group" aria-label="Box size">
        for size in BoxSize.all {
          <button
            type="button"
            aria-pressed={size == @wishes.size}
            on.click={@order.wishes.size.set(size)}
          >
            {size.label}
          </button>
        }
      </div>
      <span class="muted end" role="status">
        "{@wishes.must_haves.size} of {@wishes.size.spaces} picked"
      </span>
    </div>
    <fieldset>
      <legend>"Allergens to avoid"</legend>
      <AllergenBoxes
        ticked={@wishes.avoids}
        on.tick={choose(@wishes.with_allergen(value.0, value.1, @labels))}
      />
      <small class="muted">"Labels cover ingredients, and everything shares one kitchen."</small>
    </fieldset>
    <ul class="flavor-grid">
      for item in @items key item.flavor.name {
        <FlavorChoice item={item} wishes={@wishes} on.choose={choose(value)}/>
      }
    </ul>
    <OtherNevers items={@items} wishes={@wishes} on.choose={choose(value)}/>
  </div>
  <aside class="card stack" aria-label="Your box">
    <BoxPicture wishes={@wishes}/>
    <BoxContents wishes={@wishes}/>
    if warning(@wishes, @items, @room, @labels) is some(text) {
      <p class="alert warning" role="status">{text}</p>
    }
    for flavor in Set.of(@wishes.must_haves) if not @items.any(it => it.flavor.name == flavor) {
      <p class="alert warning">"{flavor} has just left the menu."</p>
      <button type="button" on.click={@order.wishes.set(@wishes.with_count(flavor, 0))}>
        "Take out {flavor}"
      </button>
    }
    <Field label="Name on the box" value={edit @order.name} required/>
    <Field
      label="Note for the shop"
      value={edit @order.note}
      placeholder="Such as when you'll come by"
    />
    children()
    if menu.is_open {
      <small class="muted">"You can change it until {wording.deadline(menu.cutoff)}."</small>
    } else {
      <p class="alert danger">"Orders for this day have closed."</p>
    }
  </aside>
}

// The server decides. This only tells the customer sooner.
fn warning(wishes: Wishes, items: [MenuItem], room: Int, labels: Labels) -> Text? {
  spaces = wishes.size.spaces
  if spaces > room {
    return "There aren't enough doughnuts left for a box of {spaces}."
  }

  if wishes.must_haves.size > spaces {
    return "This box holds {spaces}, so take out {wishes.must_haves.size - spaces}."
  }

  on_menu = wishes.must_haves.filter(flavor => items.any(item => item.flavor.name == flavor))
  if wishes.clashes_among(on_menu, labels).first() is some(clash) {
    return "{clash.cause()}, so take it out."
  }

  acceptable = items.filter(it => not wishes.rules_out(it.flavor.name, labels)).sum(it => it.left)
  if acceptable >= spaces { return none }
  choices = if wishes.avoids.is_empty() {
    "nevers"
  } else if wishes.nevers.is_empty() {
    "allergens"
  } else {
    "nevers and allergens"
  }

  "With these {choices}, at least {(spaces - acceptable).with_noun("space", "spaces")} would stay empty."
}
