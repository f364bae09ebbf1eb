// Proves that asking for someone else's box tells a customer nothing. Nothing calls this code.
import calls { CallError, Edit, Seen }
import time { Date }
import server/backend { Tx, User }
import ../share/order_form { OrderForm }
import ./orders
import ./state { State }

// Each export that lets a customer name a box. Add a case for any new one.
pub type BoxCall = read | change(Edit<OrderForm>) | withdraw(Seen<OrderForm>)

// The two shops may differ in any way, so long as the box isn't the caller's in either. So the
// refusal doesn't even say whether there's such a box.
pub fn stranger_gets_the_same_refusal(
  edit one_shop: State,
  edit other_shop: State,
  edit tx: Tx,
  user: User,
  box: (Date, Int),
  call: BoxCall,
) -> ProofOnly<Bool> fails nothing {
  claim result

  if one_shop.tickets.get(box)?.owner == user.id or other_shop.tickets.get(box)?.owner == user.id {
    return proof_only(true)
  }

  one = refusal_of(call, user, edit one_shop, edit tx, box)
  other = refusal_of(call, user, edit other_shop, edit tx, box)
  proof_only(one is not none and identical(one, other))
}

fn refusal_of(
  call: BoxCall,
  user: User,
  edit db: State,
  edit tx: Tx,
  box: (Date, Int),
) -> CallError? {
  (day, number) = box
  {
    match call {
      :read => _ = orders.saved_form(user, db, day, number)
      :change(form) => _ = orders.change(user, edit db, edit tx, day, number, form)
      :withdraw(seen) => orders.withdraw(user, edit db, edit tx, day, number, seen)
    }
  } catch failure {
    if failure is CallError(refusal) { return refusal }
  }

  none
}
