// One day's doughnuts, and the boxes that they go in. Only this module can change a Bake.
part filling
part ordering

import calls
import server/store
import ../share/day { Count, Stage }
import ../share/wishes { Wishes, count_of }
import ./dealing
import ./order { Order }

pub type Bake {
  pub readonly cutoff: Moment,
  pub readonly counts: Map<Text, Count>,         // by flavor
  pub readonly orders: Map<Int, Order> = Map(),  // by box number
  pub readonly stage: Stage = :ordering,
  last_number: Int = 0,
}
  // No doughnut is promised twice, and none is promised that isn't being made.
  // allow(slow-guard): A day has few flavors, and at most `max_boxes` orders.
  claim every flavor, count in @counts { promised_in(@orders, flavor) <= count }
  // allow(slow-guard): A box holds at most twelve.
  claim every _, order in @orders { is_on_menu(order, @counts) }
  claim every number, _ in @orders { number <= @last_number }
  // Nothing but ordering changes what any box asks for, so no fill or swap takes a must-have.
  claim every method except [place, change, withdraw, put_order] {
    every number: Int {
      @orders.get(number)?.wishes == (old @orders).get(number)?.wishes
    }
  }

pub Bake is store.Row

pub fn Bake.new(cutoff: Moment, counts: Map<Text, Count>) -> Bake { Bake { cutoff, counts } }

fn is_on_menu(order: Order, counts: Map<Text, Count>) -> Bool {
  order.wishes.must_haves.all(flavor => counts.has(flavor))
    and order.surprises.all(flavor => counts.has(flavor))
}

fn promised_in(orders: Map<Int, Order>, flavor: Str) -> Int {
  orders.values().sum(order => order.holds(flavor))
}

// How many of a flavor aren't in any box.
pub fn Bake.spare(self, flavor: Str) -> Int {
  claim result >= 0

  count = @counts.get(flavor) else return 0
  count - promised_in(@orders, flavor)
}

pub fn Bake.total_doughnuts(self) -> Int { @counts.values().sum(count => Int(count)) }
pub fn Bake.total_spaces(self) -> Int { @orders.values().sum(order => order.wishes.size.spaces) }

// How many more spaces can be ordered. It's negative if counts were lowered after orders came in.
pub fn Bake.room(self) -> Int { @total_doughnuts() - @total_spaces() }

// The job that closes a day can run late, so this goes by the clock as well.
pub fn Bake.is_open(self, now: Moment) -> Bool { @stage is :ordering and now < @cutoff }

pub fn Bake.order(self, number: Int) -> Order {
  @orders.get(number) else fail calls.not_found("That box has been canceled.")
}

// Every doughnut that goes in a box goes through here.
fn Bake.put_order(edit self, number: Int, take order: Order) {
  proved require number <= @last_number and is_on_menu(order, @counts)
  proved require every flavor, _ in @counts {
    order.holds(flavor) <= @spare(flavor) + (@orders.get(number)?.holds(flavor) else 0)
  }

  @orders[number] = order
}
