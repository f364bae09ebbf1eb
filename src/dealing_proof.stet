// Why the dealing works. None of this runs.
//
// The proof imagines a price on each flavor, which a box pays on top of the pairs that it makes,
// and keeps the prices such that no box would gain by a trade. No chain then gets cheaper by going
// round in a circle. So the search ends, and a chain never asks a box for the same surprise twice.
part of dealing

// No Map has more keys than this.
const max_flavors = 1 << 32

// This is dearer than any chain.
const out_of_reach = 1 << 40

// ## Boxes

spec fn OpenBox.holds(self, flavor: Int) -> Int { @held.get(flavor) else 0 }

spec fn OpenBox.must_haves(self, flavor: Size) -> Int {
  @holds(flavor) - @surprises.count_of(flavor)
}

pub spec fn OpenBox.is_sound(self, flavors: Int) -> Bool {
  @held.size == flavors
    and 0 <= @empty_spaces <= @size.spaces - @surprises.size
    and every flavor in @allowed { flavor < flavors }
    and every flavor in @surprises { @allowed.has(flavor) }
    and every flavor: Size { 0 <= @must_haves(flavor) <= 12 }
}

// All that differs is the surprises.
spec fn OpenBox.is_refill_of(self, was: OpenBox) -> Bool {
  @size == was.size
    and @allowed == was.allowed
    and @empty_spaces + @surprises.size == was.empty_spaces + was.surprises.size
    and every flavor: Size { @must_haves(flavor) == was.must_haves(flavor) }
}

spec fn are_refilled(before: [OpenBox], boxes: [OpenBox]) -> Bool {
  boxes.size == before.size and every turn, box in boxes { box.is_refill_of(before[turn]) }
}

spec fn is_one_fuller(before: [OpenBox], boxes: [OpenBox], turn: Int) -> Bool {
  boxes.size == before.size and every position, box in boxes {
    box.empty_spaces == before[position].empty_spaces - Int(position == turn)
  }
}

spec fn dealt(boxes: [OpenBox], flavor: Size) -> Int {
  boxes.sum(box => box.surprises.count_of(flavor))
}

spec fn is_dealt_from(trays: [Int], before: [OpenBox], spare: [Int], boxes: [OpenBox]) -> Bool {
  are_refilled(before, boxes) and spare.size == trays.size and every flavor, left in spare {
    left + dealt(boxes, flavor) == trays[flavor] + dealt(before, flavor)
  }
}

// ## Prices

spec data Market { prices: List<Int> }

// What one more of a flavor would cost a box.
spec fn Market.cost(self, box: OpenBox, flavor: Int) -> Int { box.holds(flavor) + @price(flavor) }

spec fn Market.price(self, flavor: Int) -> Int { @prices.get(flavor) else 0 }

spec fn OpenBox.is_content(self, market: Market) -> Bool {
  @is_sound(market.prices.size) and every given in @surprises {
    every taken in @allowed { market.cost(self, given) - 1 <= market.cost(self, taken) }
  }
}

spec fn Market.satisfies(self, boxes: [OpenBox]) -> Bool {
  @prices.size <= max_flavors
    and every price in @prices { price >= 0 }
    and every box in boxes { box.is_content(self) }
}

// Only a flavor that has run out has a price.
spec fn Market.clears(self, spare: [Int], boxes: [OpenBox]) -> Bool {
  @satisfies(boxes)
    and @prices.size == spare.size
    and every flavor, left in spare { left >= 0 and (left == 0 or @price(flavor) == 0) }
}

// Raises each price until the flavor is no cheaper to get than the one from this tray.
spec fn Market.raised(self, chains: [Chain?], tray: Int) -> Market {
  opaque

  claim result.prices.size == @prices.size
  claim every flavor, price in result.prices {
    price == max(@prices[flavor], pairs(chains, tray) - pairs(chains, flavor))
  }

  Market {
    prices: range_list(0, @prices.size)
      .map(it => max(@prices[it], pairs(chains, tray) - pairs(chains, it))),
  }
}

proof fn raising_satisfies(
  chains: [Chain?],
  boxes: [OpenBox],
  turn: Int,
  market: Market,
  tray: Int,
) {
  require market.satisfies(boxes)
    and are_cheapest(chains, boxes, turn, market)
    and reaches(chains, tray)
  claim market.raised(chains, tray).satisfies(boxes)
}

// ## Chains

spec data Length { trades: Int = 0 }

spec fn reaches(chains: [Chain?], flavor: Int) -> Bool {
  0 <= flavor < chains.size and chains[flavor] is not none
}

spec fn pairs(chains: [Chain?], flavor: Int) -> Int {
  if 0 <= flavor < chains.size and chains[flavor] is some(chain) {
    chain.new_pairs
  } else {
    out_of_reach
  }
}

spec fn trades(chains: [Chain?], flavor: Int) -> Int {
  if 0 <= flavor < chains.size and chains[flavor] is some(chain) { chain.length.trades } else { 0 }
}

// The chain to `taken` was made from the one to `given`, which may have got cheaper since.
spec fn OpenBox.links(self, chains: [Chain?], given: Size, taken: Size) -> Bool {
  by_trade = pairs(chains, given) + 1 - @holds(given) + @holds(taken)
  @surprises.has(given)
    and @allowed.has(taken)
    and reaches(chains, given)
    and by_trade <= pairs(chains, taken)
    and (by_trade < pairs(chains, taken) or trades(chains, given) < trades(chains, taken))
}

spec fn are_linked(chains: [Chain?], boxes: [OpenBox], turn: Int, market: Market) -> Bool {
  0 <= turn < boxes.size
    and chains.size == market.prices.size
    and are_modest(chains)
    and every flavor, found in chains {
      if found is some(chain) {
        match chain.last_trade {
          some(trade) =>
            trade.box < boxes.size and boxes[trade.box].links(chains, trade.given, flavor)
          none => boxes[turn].allowed.has(flavor) and chain.new_pairs == boxes[turn].holds(flavor)
        }
      }
    }
}

spec fn are_extended(before: [Chain?], chains: [Chain?], box: OpenBox, position: Size) -> Bool {
  chains.size == before.size and are_modest(chains) and every flavor, found in chains {
    found == before[flavor]
      or (found?.last_trade is some(trade)
        and trade.box == position
        and box.links(chains, trade.given, flavor)
        and pairs(chains, flavor) < pairs(before, flavor))
  }
}

spec fn are_no_dearer(before: [Chain?], chains: [Chain?]) -> Bool {
  every flavor in 0..before.size { pairs(chains, flavor) <= pairs(before, flavor) }
}

spec fn is_best_to_give(best: (Int, Size)?, chains: [Chain?], box: OpenBox, among: [Size]) -> Bool {
  match best {
    some((fewest, given)) => among.has(given)
      and reaches(chains, given)
      and fewest == pairs(chains, given) + 1 - box.holds(given)
      and every other in among { fewest <= pairs(chains, other) + 1 - box.holds(other) }
    none => every other in among { not reaches(chains, other) }
  }
}

// None of this box's trades would make a chain cheaper.
spec fn OpenBox.is_no_help(self, chains: [Chain?]) -> Bool {
  every given in @surprises {
    every taken in @allowed {
      if reaches(chains, given) {
        reaches(chains, taken)
          and pairs(chains, taken) <= pairs(chains, given) + 1 - @holds(given) + @holds(taken)
      }
    }
  }
}

spec fn are_cheapest(chains: [Chain?], boxes: [OpenBox], turn: Int, market: Market) -> Bool {
  are_linked(chains, boxes, turn, market)
    and every flavor in boxes[turn].allowed { pairs(chains, flavor) <= boxes[turn].holds(flavor) }
    and every box in boxes { box.is_no_help(chains) }
}

// ## No chain goes round in a circle

// With its flavor's price added, a chain never gets cheaper as it goes on.
spec fn comes_before(chains: [Chain?], market: Market, first: Int, second: Int) -> Bool {
  rise = pairs(chains, second) + market.price(second) - pairs(chains, first) - market.price(first)
  rise > 0 or (rise == 0 and trades(chains, first) < trades(chains, second))
}

spec fn rank(chains: [Chain?], market: Market, flavor: Int) -> Int {
  opaque

  claim 0 <= result <= chains.size

  range_list(0, chains.size).count(other => comes_before(chains, market, other, flavor))
}

proof fn rank_falls(chains: [Chain?], boxes: [OpenBox], turn: Int, market: Market, flavor: Int) {
  require market.satisfies(boxes)
    and are_linked(chains, boxes, turn, market)
    and 0 <= flavor < chains.size
  claim if chains[flavor]?.last_trade is some(trade) {
    rank(chains, market, trade.given) < rank(chains, market, flavor)
  }

  if chains[flavor]?.last_trade is some(trade) {
    fewer_before(chains, market, trade.given, flavor, chains.size)
  }
}

proof fn fewer_before(chains: [Chain?], market: Market, first: Int, second: Int, end: Int) {
  require first >= 0 and end >= 0 and comes_before(chains, market, first, second)
  claim range_list(0, end).count(other => comes_before(chains, market, other, first))
      + Int(first < end)
    <= range_list(0, end).count(other => comes_before(chains, market, other, second))

  if end > 0 { fewer_before(chains, market, first, second, end - 1) }
}

// The trades so far have only given this flavor up, and have left those before it alone.
spec fn are_untouched(
  before: [OpenBox],
  boxes: [OpenBox],
  chains: [Chain?],
  market: Market,
  flavor: Int,
) -> Bool {
  boxes.size == before.size and every turn, box in boxes {
    box.holds(flavor) <= before[turn].holds(flavor) and every other in 0..chains.size {
      if rank(chains, market, other) < rank(chains, market, flavor) {
        box.holds(other) == before[turn].holds(other)
      }
    }
  }
}

// A box holds at most 24 of a flavor, so that's about the most that a trade can add or save.
proof fn chain_is_short(
  chains: [Chain?],
  boxes: [OpenBox],
  turn: Int,
  market: Market,
  flavor: Int,
) {
  require market.satisfies(boxes)
    and are_linked(chains, boxes, turn, market)
    and 0 <= flavor < chains.size
  decreases rank(chains, market, flavor)
  claim pairs(chains, flavor) >= -25 * rank(chains, market, flavor)

  rank_falls(chains, boxes, turn, market, flavor)
  if chains[flavor]?.last_trade is some(trade) {
    chain_is_short(chains, boxes, turn, market, trade.given)
  }
}

spec fn are_modest(chains: [Chain?]) -> Bool {
  chains.size <= max_flavors and every found in chains {
    if found is some(chain) { chain.new_pairs <= 25 * chains.count(it => it is not none) }
  }
}

spec fn cannot_overflow(chains: [Chain?]) -> Bool {
  are_modest(chains)
    and every flavor in 0..chains.size { pairs(chains, flavor) >= -25 * max_flavors }
}

// This falls whenever a chain is found or gets cheaper.
spec fn slack(chains: [Chain?]) -> Int {
  claim result >= 0

  chains.sum(found => max(0, out_of_reach + (found?.new_pairs else out_of_reach)))
}

// ## No deal is fuller

// Flavors that have run out, and that have gone only to boxes which accept nothing else. Every
// short box is one of those, so it could only get more at the cost of another.
spec data Shortage { flavors: List<Int> }

spec fn Shortage.traps(self, box: OpenBox) -> Bool {
  every flavor in box.allowed { @flavors.has(flavor) }
}

spec fn Shortage.is_kept_in(self, boxes: [OpenBox]) -> Bool {
  every box in boxes {
    @traps(box) or every flavor in box.surprises { not @flavors.has(flavor) }
  }
}

spec fn Shortage.is_real(self, spare: [Int], boxes: [OpenBox]) -> Bool {
  @is_kept_in(boxes) and every flavor in @flavors { spare.get(flavor) == 0 }
}

spec fn Shortage.widened(self, chains: [Chain?]) -> Shortage {
  opaque

  claim every flavor: Int {
    result.flavors.has(flavor) == (@flavors.has(flavor) or reaches(chains, flavor))
  }

  Shortage { flavors: @flavors + range_list(0, chains.size).filter(it => reaches(chains, it)) }
}

// How many of these doughnuts are of a short flavor that comes before `end`.
spec fn Shortage.count_in(self, surprises: [Size], end: Int) -> Int {
  surprises.count(flavor => flavor < end and @flavors.has(flavor))
}

spec fn Shortage.explains(self, proposal: [List<Size>], spare: [Int], boxes: [OpenBox]) -> Bool {
  is_possible(proposal, spare, boxes)
    and every flavor in @flavors {
      0 <= flavor < spare.size and proposal.sum(it => it.count_of(flavor)) == spare[flavor]
    }
    and every turn, box in boxes {
      @traps(box)
        or (proposal[turn].size == box.empty_spaces
          and every flavor in proposal[turn] { not @flavors.has(flavor) })
    }
}

// Another deal has no more of the short flavors in all, and no more of the rest in any box.
proof fn none_is_fuller(
  shortage: Shortage,
  ours: [List<Size>],
  other: [List<Size>],
  spare: [Int],
  boxes: [OpenBox],
) {
  require shortage.explains(ours, spare, boxes) and is_possible(other, spare, boxes)
  claim other.sum(it => it.size) <= ours.sum(it => it.size)

  takes_no_more(shortage, ours, other, spare.size)
  prove every turn in 0..boxes.size {
    other[turn].size - shortage.count_in(other[turn], spare.size)
      <= ours[turn].size - shortage.count_in(ours[turn], spare.size)
  }

  prove other.sum(it => it.size - shortage.count_in(it, spare.size))
    <= ours.sum(it => it.size - shortage.count_in(it, spare.size))
}

proof fn takes_no_more(shortage: Shortage, ours: [List<Size>], other: [List<Size>], end: Size) {
  require every flavor in 0..end {
    if shortage.flavors.has(flavor) {
      other.sum(it => it.count_of(flavor)) <= ours.sum(it => it.count_of(flavor))
    }
  }

  claim other.sum(it => shortage.count_in(it, end)) <= ours.sum(it => shortage.count_in(it, end))

  if end > 0 {
    takes_no_more(shortage, ours, other, end - 1)
    one_more_flavor(shortage, ours, end - 1)
    one_more_flavor(shortage, other, end - 1)
  }
}

proof fn one_more_flavor(shortage: Shortage, proposal: [List<Size>], flavor: Size) {
  claim proposal.sum(it => shortage.count_in(it, flavor + 1))
      - proposal.sum(it => shortage.count_in(it, flavor))
    == if shortage.flavors.has(flavor) { proposal.sum(it => it.count_of(flavor)) } else { 0 }
}

// ## The shortage is fair
//
// Boxes are served from the emptiest down. One that's passed over is trapped, along with every box
// that has a flavor which it accepts, and none of those changes again.

spec fn OpenBox.emptiness_when_last_served(self) -> Int { @emptiness() + twelfths_per_space(@size) }

spec fn OpenBox.is_served_down_to(self, level: Int, shortage: Shortage) -> Bool {
  (@emptiness() <= level or shortage.traps(self))
    and (@surprises.is_empty() or @emptiness_when_last_served() > level)
}

spec fn Shortage.is_left_alone(self, before: [OpenBox], boxes: [OpenBox]) -> Bool {
  @is_kept_in(boxes) and boxes.size == before.size and every turn, box in boxes {
    if @traps(box) { box == before[turn] }
  }
}

spec fn is_fair(boxes: [OpenBox]) -> Bool {
  every turn, box in boxes {
    every position, rival in boxes {
      every flavor in rival.surprises {
        if box.allowed.has(flavor) {
          rival.emptiness_when_last_served() >= box.emptiness() + Int(position >= turn)
        }
      }
    }
  }
}
