// Which flavors each customer was offered, and so could have ruled out.
part of bake

// A box with no offer was last saved by an earlier release, and takes any flavor but its nevers.
pub fn was_offered(offers: [Set<Text>], offer: Size?, flavor: Str) -> Bool {
  position = offer else return true
  position < offers.size and offers[position].has(flavor)
}

// Whether this box may be given a flavor as a surprise.
pub fn Bake.accepts(self, order: Order, flavor: Str, labels: Labels) -> Bool {
  not order.wishes.rules_out(flavor, labels) and was_offered(@offers, order.offer, flavor)
}

// The day's flavors that this box would accept, if only its customer had been offered them.
pub fn Bake.kept_out(self, order: Order, labels: Labels) -> List<Text> {
  claim every flavor: Text {
    result.has(flavor)
      == (@counts.has(flavor)
        and not order.wishes.nevers.has(flavor)
        and not order.wishes.clashes(flavor, labels)
        and not was_offered(@offers, order.offer, flavor))
  }

  @counts.keys().filter(flavor => {
    not (was_offered(@offers, order.offer, flavor) or order.wishes.rules_out(flavor, labels))
  })
}

// Notes what a customer is offered now, and returns its position in `offers`.
fn Bake.record_offer(edit self, unretired: [Text]) -> Size {
  claim identical(self, Bake { ..old self, offers: @offers })
  claim result < @offers.size and every flavor: Text {
    @offers[result].has(flavor) == (@counts.has(flavor) or unretired.has(flavor))
  }

  offered = Set.of(@counts.keys() + unretired)
  if @offers.find(offered) is some(position) { return position }
  @offers.push(offered)
  @offers.size - 1
}

spec fn was_offered_just(bake: Bake, number: Int, unretired: [Text]) -> Bool {
  bake.orders.get(number) is some(order) and every flavor: Text {
    was_offered(bake.offers, order.offer, flavor)
      == (bake.counts.has(flavor) or unretired.has(flavor))
  }
}
