// Chooses the surprises. In order of importance, it:
// 1. fills as many spaces as it can, and shares any shortage in proportion to size,
// 2. puts as few pairs of the same flavor in boxes as it can, and
// 3. takes from the flavors with the most left.
//
// It deals one doughnut at a time. Simply taking the best one from the trays could use up all that
// a choosier box would accept, so a box may also take a surprise from another, which then takes
// something else. Always using the cheapest such chain keeps the whole deal the best there is. This
// is the method of successive shortest paths for a minimum-cost flow.
//
// A flavor is a position in `spare`, and in each box's `held`. `market`, `shortage` and `length`
// are only for the proof, which dealing_proof.stet explains.
part dealing_proof

import ../share/wishes { BoxSize }

pub data OpenBox {
  size: BoxSize,
  empty_spaces: Int,
  held: List<Int>,  // This includes the surprises.
  allowed: List<Size>,
  surprises: List<Size> = [],
}

// A box gives up a surprise, to take another flavor in its place.
data Trade { box: Size, given: Size }

// The cheapest known way to fill a space that ends with taking a certain flavor from its tray. With
// no trade, that doughnut goes straight in the space.
data Chain {
  new_pairs: Int,
  last_trade: Trade? = none,
  length: ProofOnly<Length> = proof_only(Length {}),
}

// A box gets only flavors that it accepts, and no more than it has room for. Every surprise is
// spare.
pub spec fn is_possible(proposal: [List<Size>], spare: [Int], boxes: [OpenBox]) -> Bool {
  proposal.size == boxes.size
    and every turn, surprises in proposal {
      surprises.size <= boxes[turn].empty_spaces
        and every flavor in surprises { boxes[turn].allowed.has(flavor) }
    }
    and every flavor, left in spare { proposal.sum(it => it.count_of(flavor)) <= left }
}

// With one surprise fewer, the rival would have a larger share of its spaces empty than the box at
// `turn` has, or the same share and the earlier turn.
spec fn needed_it_more(rival: Int, turn: Int, proposal: [List<Size>], boxes: [OpenBox]) -> Bool {
  rivals_need = (boxes[rival].empty_spaces - proposal[rival].size + 1) * boxes[turn].size.spaces
  need = (boxes[turn].empty_spaces - proposal[turn].size) * boxes[rival].size.spaces
  rivals_need > need or (rivals_need == need and rival < turn)
}

// Returns each box's surprises. Of two boxes that are equally empty, the earlier is served first.
pub fn deal(take spare: List<Int>, take boxes: List<OpenBox>) -> List<List<Size>> {
  proved require spare.size <= max_flavors and every left in spare { left >= 0 }
  proved require every box in boxes { box.surprises.is_empty() and box.is_sound(spare.size) }
  claim never panics
  claim terminates
  claim is_possible(result, spare, boxes)

  // No other deal fills more spaces.
  claim every other: List<List<Size>> {
    if is_possible(other, spare, boxes) { other.sum(it => it.size) <= result.sum(it => it.size) }
  }

  // A box only misses out on a doughnut that it accepts if that went to one which needed it more.
  claim every turn, box in boxes {
    every rival, surprises in result {
      if surprises.any(it => box.allowed.has(it)) { needed_it_more(rival, turn, result, boxes) }
    }
  }

  // While a flavor is left on its tray, each box that accepts it is full, and couldn't lose a
  // repeat by taking it in place of a surprise.
  claim every turn, box in boxes {
    every flavor in box.allowed {
      if result.sum(it => it.count_of(flavor)) < spare[flavor] {
        result[turn].size == box.empty_spaces and every given in result[turn] {
          box.held[given] + result[turn].count_of(given)
            <= box.held[flavor] + result[turn].count_of(flavor) + 1
        }
      }
    }
  }

  var market: ProofOnly<Market> = proof_only(Market { prices: spare.map(_ => 0) })
  var shortage: ProofOnly<Shortage> = proof_only(Shortage { flavors: [] })

  // The emptiest boxes go first. One that can't be served now never can, and drops out.
  for level in reverse 0..12 {
    invariant is_dealt_from(old spare, old boxes, spare, boxes) and market.clears(spare, boxes)
    invariant shortage.is_real(spare, boxes)
    invariant every box in boxes { box.is_served_down_to(level, shortage) }
    invariant is_fair(boxes)

    for turn in 0..boxes.size {
      invariant is_dealt_from(old spare, old boxes, spare, boxes) and market.clears(spare, boxes)
      invariant shortage.is_real(spare, boxes)
      invariant every position, box in boxes {
        box.is_served_down_to(level + Int(position >= turn), shortage)
      }

      invariant is_fair(boxes)

      if boxes[turn].emptiness() == level + 1 {
        deal_one(edit spare, edit boxes, turn, edit market, edit shortage)
      }
    }
  }

  surprises = boxes.map(box => box.surprises.sorted())
  prove every flavor: Size {
    surprises.sum(it => it.count_of(flavor)) == dealt(boxes, flavor)
  }

  prove every turn, box in boxes {
    every flavor in box.allowed {
      box.holds(flavor) == (old boxes)[turn].held[flavor] + surprises[turn].count_of(flavor)
    }
  }

  prove every turn, box in boxes {
    every flavor in box.allowed {
      spare[flavor] == 0
        or every given in surprises[turn] { box.holds(given) <= box.holds(flavor) + 1 }
    }
  }

  prove shortage.explains(surprises, old spare, old boxes)
  prove every other: List<List<Size>> {
    if is_possible(other, old spare, old boxes) {
      other.sum(it => it.size) <= surprises.sum(it => it.size)
    }
  } by {
    none_is_fuller(shortage, surprises, other, old spare, old boxes)
  }

  surprises
}

fn deal_one(
  edit spare: List<Int>,
  edit boxes: List<OpenBox>,
  turn: Size,
  edit market: ProofOnly<Market>,
  edit shortage: ProofOnly<Shortage>,
) {
  proved require turn < boxes.size and boxes[turn].empty_spaces > 0
  proved require market.clears(spare, boxes) and shortage.is_real(spare, boxes)
  claim never panics
  claim is_dealt_from(old spare, old boxes, spare, boxes) and market.clears(spare, boxes)
  claim shortage.is_real(spare, boxes)
    and every flavor in old shortage.flavors { shortage.flavors.has(flavor) }
  claim (old shortage).is_left_alone(old boxes, boxes)
  claim is_one_fuller(old boxes, boxes, turn)
    or (boxes == old boxes and shortage.traps(boxes[turn]))

  chains = cheapest_chains(boxes, turn, market)
  flavor = best_tray(spare, chains) else {
    shortage = proof_only(shortage.widened(chains))
    return
  }

  spare[flavor] -= 1
  pass_along(edit boxes, turn, chains, flavor, edit market, shortage)
}

// Makes the trades of the chain that ends at this tray, from the last to the first.
fn pass_along(
  edit boxes: List<OpenBox>,
  turn: Size,
  chains: [Chain?],
  tray: Size,
  edit market: ProofOnly<Market>,
  shortage: ProofOnly<Shortage>,
) {
  proved require shortage.is_kept_in(boxes) and not shortage.flavors.has(tray)
  proved require market.satisfies(boxes) and are_cheapest(chains, boxes, turn, market)
  proved require boxes[turn].empty_spaces > 0 and reaches(chains, tray) and market.price(tray) == 0
  claim never panics
  claim market == (old market).raised(chains, tray) and market.satisfies(boxes)
  claim are_refilled(old boxes, boxes) and is_one_fuller(old boxes, boxes, turn)
  claim shortage.is_left_alone(old boxes, boxes)
  claim every flavor: Size {
    dealt(boxes, flavor) == dealt(old boxes, flavor) + Int(flavor == tray)
  }

  proof raising_satisfies(chains, boxes, turn, market, tray)
  market = proof_only(market.raised(chains, tray))
  var flavor = tray
  while chains[flavor]?.last_trade is some(trade) {
    invariant are_refilled(old boxes, boxes) and market.satisfies(boxes)
    invariant every position, box in boxes {
      box.empty_spaces == (old boxes)[position].empty_spaces
    }

    invariant shortage.is_left_alone(old boxes, boxes) and not shortage.flavors.has(flavor)
    invariant reaches(chains, flavor)
      and pairs(chains, flavor) + market.prices[flavor] == pairs(chains, tray)
    invariant every other in boxes[turn].allowed {
      market.cost(boxes[turn], other) >= pairs(chains, tray)
    }

    invariant are_untouched(old boxes, boxes, chains, old market, flavor)
    invariant every other: Size {
      dealt(boxes, other) + Int(other == flavor) == dealt(old boxes, other) + Int(other == tray)
    }

    decreases rank(chains, old market, flavor)

    proof rank_falls(chains, old boxes, turn, old market, flavor)
    boxes[trade.box].trade(trade.given, flavor, market)
    flavor = trade.given
  }

  boxes[turn].add(flavor, market)
}

fn best_tray(spare: [Int], chains: [Chain?]) -> Size? {
  proved require spare.size == chains.size
  claim if result is some(tray) { reaches(chains, tray) and spare[tray] > 0 }
  claim every flavor, left in spare {
    if left > 0 and reaches(chains, flavor) {
      result is some(tray) and pairs(chains, tray) <= pairs(chains, flavor)
    }
  }

  var choices = List<(Int, Int, Size)>()
  for flavor, found in chains {
    invariant every choice in choices { choice.0 == pairs(chains, choice.2) }
    invariant every other in 0..flavor {
      if spare[other] > 0 and reaches(chains, other) {
        choices.any(it => it.0 == pairs(chains, other))
      }
    }

    if found is some(chain) and spare[flavor] > 0 {
      choices.push((chain.new_pairs, -spare[flavor], flavor))
    }
  }

  choices.min()?.2
}

// Returns the cheapest chain to each flavor, if there is one. This is Bellman and Ford's search.
fn cheapest_chains(boxes: [OpenBox], turn: Size, market: ProofOnly<Market>) -> List<Chain?> {
  proved require turn < boxes.size and market.satisfies(boxes)
  claim never panics
  claim are_cheapest(result, boxes, turn, market)

  served = boxes[turn]
  var chains: List<Chain?> = List.filled(served.held.size, none)
  for flavor in served.allowed { chains[flavor] = Chain { new_pairs: served.held[flavor] } }

  // No chain passes a flavor twice, so this takes no more rounds than there are flavors.
  loop {
    // Every chain leads back to the served box, by trades that can be made.
    invariant are_linked(chains, boxes, turn, market)
    decreases slack(chains)

    if not try_every_box(edit chains, boxes, proof_only(turn), market) { return chains }
  }
}

fn try_every_box(
  edit chains: List<Chain?>,
  boxes: [OpenBox],
  turn: ProofOnly<Size>,
  market: ProofOnly<Market>,
) -> Bool {
  proved require market.satisfies(boxes) and are_linked(chains, boxes, turn, market)
  claim never panics
  claim are_linked(chains, boxes, turn, market) and are_no_dearer(old chains, chains)
  claim if result {
    slack(chains) < slack(old chains)
  } else {
    every box in boxes { box.is_no_help(chains) }
  }

  var has_improved = false
  for position, box in boxes {
    invariant are_linked(chains, boxes, turn, market) and are_no_dearer(old chains, chains)
    invariant if has_improved {
      slack(chains) < slack(old chains)
    } else {
      chains == old chains and every earlier in boxes[..position] { earlier.is_no_help(chains) }
    }

    prove every flavor in 0..chains.size { pairs(chains, flavor) >= -25 * max_flavors } by {
      chain_is_short(chains, boxes, turn, market, flavor)
    }

    if try_trades(edit chains, box, position) { has_improved = true }
  }

  has_improved
}

// Extends the chains by the trades that this box could make, and returns whether any got cheaper.
fn try_trades(edit chains: List<Chain?>, box: OpenBox, position: Size) -> Bool {
  proved require box.is_sound(chains.size) and cannot_overflow(chains)
  claim never panics
  claim are_extended(old chains, chains, box, position)
  claim if result {
    slack(chains) < slack(old chains)
  } else {
    chains == old chains and box.is_no_help(chains)
  }

  (so_far, given) = cheapest_to_give(chains, box) else return false
  length: ProofOnly<Length> = proof_only(Length { trades: trades(chains, given) + 1 })
  var has_improved = false
  for done, taken in box.allowed {
    invariant are_extended(old chains, chains, box, position)
      and chains[given] == (old chains)[given]
    invariant if has_improved { slack(chains) < slack(old chains) } else { chains == old chains }
    invariant every other in box.allowed[..done] {
      pairs(chains, other) <= so_far + box.held[other]
    }

    new_pairs = so_far + box.held[taken]
    if chains[taken] is some(known) and known.new_pairs <= new_pairs { continue }
    chains[taken] = Chain { new_pairs, last_trade: Trade { box: position, given }, length }
    has_improved = true
  }

  has_improved
}

// Returns the cost of a chain once this box has given up a surprise, and which one that is. The
// best one to give is the same whatever the box takes next.
fn cheapest_to_give(chains: [Chain?], box: OpenBox) -> (Int, Size)? {
  proved require box.is_sound(chains.size) and cannot_overflow(chains)
  claim never panics
  claim is_best_to_give(result, chains, box, box.surprises)

  var best: (Int, Size)? = none
  for done, given in box.surprises {
    invariant is_best_to_give(best, chains, box, box.surprises[..done])

    new_pairs = (chains[given]?.new_pairs else continue) - (box.held[given] - 1)
    if best is some((fewest, _)) and fewest <= new_pairs { continue }
    best = (new_pairs, given)
  }

  best
}

// The share of its spaces that are empty, in twelfths.
fn OpenBox.emptiness(self) -> Int { @empty_spaces * twelfths_per_space(@size) }

table twelfths_per_space(size: BoxSize) -> Int {
  :half_dozen => 2
  :dozen      => 1
}

fn OpenBox.add(edit self, flavor: Size, market: ProofOnly<Market>) {
  proved require @is_content(market) and @allowed.has(flavor) and @empty_spaces > 0
  proved require every other in @allowed { market.cost(self, flavor) <= market.cost(self, other) }
  claim never panics
  claim @is_content(market) and @is_refill_of(old self)

  @surprises.push(flavor)
  @held[flavor] += 1
  @empty_spaces -= 1
}

fn OpenBox.trade(edit self, given: Size, taken: Size, market: ProofOnly<Market>) {
  proved require @is_content(market) and @surprises.has(given) and @allowed.has(taken)
  proved require market.cost(self, taken) < market.cost(self, given)
  claim never panics
  claim @is_content(market) and @is_refill_of(old self)
  claim every flavor: Size {
    @surprises.count_of(flavor)
      == (old @surprises).count_of(flavor) + Int(flavor == taken) - Int(flavor == given)
  }

  position = @surprises.find(given) else panic("a box only trades what it has")
  @surprises[position] = taken
  @held[given] -= 1
  @held[taken] += 1
}
