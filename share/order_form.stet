// The form that orders a box or changes one.
import ./wishes { BoxName, Note, Unticked, Wishes }

// A device keeps a half-built box under the names of these fields, and of those inside them. So
// renaming one loses the choices in every such box, even if `as` gives it its old name.
pub data OrderForm {
  // What the customer enters. `name` is what to call out at the counter.
  wishes: Wishes,
  name: BoxName,
  note: Note = "",

  // The other two are kept by site/src/half_built.stet, and aren't saved with an order.

  // What's been unticked in this form, which the box doesn't gain back. Despite its name, it isn't
  // about taking doughnuts off. It also decides how a new order is placed:
  // - With one, even an empty one, the box gains the rest of its customer's remembered nevers and
  //   allergens, since their page may not have heard of the latest. A new form starts in this way.
  // - With none, the box is placed just as it's written, and gains nothing.
  taken_off: Unticked? = none,

  // Nothing goes by this number. A device only keeps what differs from a fresh form, and a box's
  // nevers and allergens may match a fresh form's for a while. Raising this keeps the two apart.
  revision: Int = 0,
}
