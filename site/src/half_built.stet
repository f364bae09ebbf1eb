// The bookkeeping in a box's form, so that it loses no never or allergen while it's half built, and
// gains back none that was unticked. `OrderForm` says what each field is for.
import editing { Draft }
import ../../share/order_form { OrderForm }
import ../../share/wishes { Unticked, Wishes }

// A new box that starts from this gains its customer's remembered ones even as it's placed.
pub fn with_nothing_unticked(blank: OrderForm) -> OrderForm {
  OrderForm { ..blank, taken_off: Unticked {} }
}

pub fn unticked_in(order: Draft<OrderForm>) -> Unticked { order.taken_off.value() else Unticked {} }

// Every change to a box's nevers or allergens goes through here.
pub fn set_wishes(edit order: Draft<OrderForm>, chosen: Wishes) {
  was = order.wishes.value() else Wishes {}
  unticked = unticked_in(order).after(was, chosen)
  if unticked != unticked_in(order) { order.taken_off.set(unticked) }
  if (chosen.nevers, chosen.avoids) != (was.nevers, was.avoids) {
    order.revision.set((order.revision.value() else 0) + 1)
  }

  order.wishes.set(chosen)
}
