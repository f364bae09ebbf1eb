// One day's doughnuts, and the boxes that they go in. Only this module can change a Bake.
part filling
part offers
part ordering
part staffing

import calls
import server/store
import ../share/allergens { Clash, Labels }
import ../share/day { Count, Gone, Stage }
import ../share/wishes { Progress, Wishes, count_of }
import ./dealing
import ./order { Order, suits }

// The shop's labels aren't part of a day, since a correction applies to every day at once. A method
// that needs them is passed them.
pub type Bake {
  pub readonly cutoff: Moment,
  pub readonly counts: Map<Text, Count>,         // by flavor
  pub readonly orders: Map<Int, Order> = Map(),  // by box number
  pub readonly stage: Stage = :ordering,
  pub readonly last_number: Int = 0,

  // Each set of flavors that a customer has been offered. Boxes share these to keep the row small.
  pub readonly offers: List<Set<Text>> = [],

  // The count that staff last gave each flavor that has had doughnuts taken off since.
  pub readonly taken_from: Map<Text, Count> = Map(),
}
  // No doughnut is promised twice, and none is promised that isn't being made.
  // allow(slow-guard): A day has few flavors, and at most `max_boxes` orders.
  claim every flavor, count in @counts { promised_in(@orders, flavor) <= count }
  // allow(slow-guard): A box holds at most twelve.
  claim every _, order in @orders { is_on_menu(order, @counts) }
  claim every number, _ in @orders { number <= @last_number }
  // A surprise is always a flavor that its customer could have ruled out.
  claim every _, order in @orders {
    every flavor in order.surprises { was_offered(@offers, order.offer, flavor) }
  }
  claim every method {
    every position, offered in old @offers { @offers.get(position) == offered }
  }
  // Only ordering and canceling change what the boxes ask for, so no fill or swap takes a
  // must-have, or forgets what a customer was offered.
  claim every method except [place, change, withdraw, cancel, put_order] {
    every number: Int {
      @orders.get(number)?.wishes == (old @orders).get(number)?.wishes
        and @orders.get(number)?.offer == (old @orders).get(number)?.offer
    }
  }
  claim every method except [place, change, record_offer] { identical(@offers, old @offers) }
  claim every method except [set_counts, take_off] {
    identical(@counts, old @counts) and identical(@taken_from, old @taken_from)
  }
  claim every method except [place] { @last_number == old @last_number }
  claim every method except [set_cutoff] { @cutoff == old @cutoff }
  // Whatever is refused changes nothing.
  claim every pub method except [close] {
    if fails { identical(self, old self) }
  }
  // A box is only packed from a confirmed fill, and doesn't change while it's confirmed or packed.
  claim if @stage is :ordering {
    every _, order in @orders { order.progress is :waiting }
  }
  claim every pub method {
    every number, was in old @orders {
      if @orders.get(number) is some(order) {
        if old @stage is :confirmed or was.progress is not :waiting {
          order.wishes == was.wishes and order.surprises == was.surprises
        } else {
          order.progress is :waiting
        }
      }
    }
  }

pub Bake is store.Row

pub fn Bake.new(cutoff: Moment, counts: Map<Text, Count>) -> Bake { Bake { cutoff, counts } }

fn is_on_menu(order: Order, counts: Map<Text, Count>) -> Bool {
  order.wishes.must_haves.all(flavor => counts.has(flavor))
    and order.surprises.all(flavor => counts.has(flavor))
}

fn promised_in(orders: Map<Int, Order>, flavor: Str) -> Int {
  claim every _, order in orders { order.holds(flavor) <= result }

  orders.values().sum(order => order.holds(flavor))
}

proof fn none_off_the_menu(bake: Bake, flavor: Text) {
  claim bake.counts.has(flavor) or promised_in(bake.orders, flavor) == 0

  prove bake.counts.has(flavor) or every _, order in bake.orders { order.holds(flavor) == 0 }
}

// How many of a flavor aren't in any box.
pub fn Bake.spare(self, flavor: Str) -> Int {
  claim result >= 0
  claim result == (@counts.get(flavor) else 0) - in_boxes(self, flavor)

  count = @counts.get(flavor) else return 0
  count - promised_in(@orders, flavor)
}

// The count that staff last gave a flavor, by posting the day or by changing that flavor's count.
pub fn Bake.given_count(self, flavor: Str) -> Count {
  @taken_from.get(flavor) else @counts.get(flavor) else 0
}

// How many of a flavor are someone's must-have.
pub fn Bake.reserved(self, flavor: Str) -> Int {
  @orders.values().sum(order => Int(count_of(order.wishes.must_haves, flavor)))
}

pub fn Bake.total_doughnuts(self) -> Int { @counts.values().sum(count => Int(count)) }
pub fn Bake.total_spaces(self) -> Int { @orders.values().sum(order => order.wishes.size.spaces) }

// How many more spaces can be ordered. It's negative if counts were lowered after orders came in.
pub fn Bake.room(self) -> Int {
  claim result
    == @counts.values().sum(count => Int(count))
      - @orders.values().sum(order => if order.wishes.size is :dozen { 12 } else { 6 })

  @total_doughnuts() - @total_spaces()
}

// The job that closes a day can run late, so this goes by the clock as well.
pub fn Bake.is_open(self, now: Moment) -> Bool { @stage is :ordering and now < @cutoff }

pub fn Bake.order(self, number: Int) -> Order {
  @orders.get(number) else fail calls.not_found("That box has been canceled.")
}

// Every doughnut that goes in a box goes through here.
fn Bake.put_order(edit self, number: Int, take order: Order) {
  proved require number <= @last_number and is_on_menu(order, @counts)
  proved require @stage is not :ordering or order.progress is :waiting
  proved require every flavor in order.surprises { was_offered(@offers, order.offer, flavor) }
  proved require every flavor, _ in @counts {
    order.holds(flavor) <= @spare(flavor) + (@orders.get(number)?.holds(flavor) else 0)
  }

  @orders[number] = order
}

// A box that's new or changed is unpacked, and all that can clash in it is a must-have that it had.
spec fn changed_boxes_are_safe(was: Bake, bake: Bake, labels: Labels) -> Bool {
  every number, order in bake.orders {
    was.orders.get(number) == order
      or (order.progress is :waiting
        and every flavor in order.surprises { not order.wishes.clashes(flavor, labels) }
        and (was.orders.get(number)?.wishes == order.wishes
          or every flavor in order.wishes.must_haves { not order.wishes.clashes(flavor, labels) }))
  }
}

// The two harms that the brief rules out, stated without the helpers that the code counts with.
pub proof fn nobody_is_let_down(bake: Bake, flavor: Text) {
  claim every _, order in bake.orders {
    if order.wishes.nevers.has(flavor) {
      not (order.wishes.must_haves + order.surprises).has(flavor)
    }
  }

  claim in_boxes(bake, flavor) <= (bake.counts.get(flavor) else 0)
}

spec fn in_boxes(bake: Bake, flavor: Str) -> Int {
  bake.orders.values().sum(order => {
    Int(order.wishes.must_haves.count(it => it == flavor))
      + order.surprises.count(it => it == flavor)
  })
}
