// Chooses the surprises. In order of importance, it:
// 1. fills as many spaces as the nevers allow, and spreads any shortage evenly,
// 2. puts as few pairs of the same flavor in boxes as it can, and
// 3. takes from the flavors with the most left.
//
// It deals one doughnut at a time. Simply taking the best one from the trays could use up all that
// a choosier box would accept, so a box may also take a surprise from another, which then takes
// something else. Always using the cheapest such chain keeps the whole deal the best there is. This
// is the method of successive shortest paths for a minimum-cost flow.
//
// A flavor is a position in `spare`, and in each box's `held`.

pub data OpenBox {
  empty_spaces: Int,
  held: List<Int>,  // This includes the surprises.
  allowed: List<Size>,
  surprises: List<Size> = [],
}

// A box gives up a surprise, to take another flavor in its place.
data Trade { box: Size, given: Size }

// The cheapest known way to fill a space that ends with taking a certain flavor from its tray. With
// no trade, that doughnut goes straight in the space.
data Chain { new_pairs: Int, last_trade: Trade? = none }

// Returns each box's surprises. If there aren't enough, the later boxes go short first.
pub fn deal(take spare: List<Int>, take boxes: List<OpenBox>) -> List<List<Size>> {
  proved require every left in spare { left >= 0 }
  proved require every box in boxes { box.surprises.is_empty() and box.empty_spaces >= 0 }
  claim result.size == boxes.size

  // A box gets only flavors that it accepts, and no more than it has room for.
  claim every turn, surprises in result {
    surprises.size <= boxes[turn].empty_spaces
      and every flavor in surprises { boxes[turn].allowed.has(flavor) }
  }

  // Every surprise is spare.
  claim every flavor, left in spare { result.sum(it => it.count_of(flavor)) <= left }

  most_spaces = boxes.map(box => box.empty_spaces).max() else 0

  // The emptiest boxes go first. One that can't be served now never can, and drops out.
  for level in reverse 0..most_spaces {
    invariant are_dealt_from(old boxes, boxes) and none_is_lost(old spare, spare, boxes)

    for turn in 0..boxes.size {
      invariant are_dealt_from(old boxes, boxes) and none_is_lost(old spare, spare, boxes)

      if boxes[turn].empty_spaces == level + 1 { deal_one(edit spare, edit boxes, turn) }
    }
  }

  boxes.map(box => box.surprises.sorted())
}

fn deal_one(edit spare: List<Int>, edit boxes: List<OpenBox>, turn: Size) {
  proved require turn < boxes.size and boxes[turn].empty_spaces > 0
  proved require every box in boxes { box.is_sound() }
  claim are_dealt_from(old boxes, boxes)
  claim spare.size == (old spare).size
  claim every flavor, left in spare {
    left >= min(0, (old spare)[flavor])
      and left + dealt(boxes, flavor) == (old spare)[flavor] + dealt(old boxes, flavor)
  }

  chains = cheapest_chains(boxes, turn)
  var flavor = best_tray(spare, chains) else return
  spare[flavor] -= 1
  while chains[flavor]?.last_trade is some(trade) {
    invariant are_dealt_from(old boxes, boxes) and boxes[turn].empty_spaces > 0
    invariant flavor < chains.size and chains[flavor] is not none
    invariant every other, left in spare {
      left + dealt(boxes, other) + Int(other == flavor)
        == (old spare)[other] + dealt(old boxes, other)
    }

    boxes[trade.box].remove(trade.given)
    boxes[trade.box].add(flavor)
    flavor = trade.given
  }

  boxes[turn].add(flavor)
}

fn best_tray(spare: [Int], chains: [Chain?]) -> Size? {
  claim if result is some(flavor) {
    flavor < min(spare.size, chains.size) and spare[flavor] > 0 and chains[flavor] is not none
  }

  var choices = List<(Int, Int, Size)>()
  for flavor, found in chains {
    if found is some(chain) and spare[flavor] > 0 {
      choices.push((chain.new_pairs, -spare[flavor], flavor))
    }
  }

  choices.min()?.2
}

// Returns the cheapest chain to each flavor, if there is one. This is Bellman and Ford's search.
fn cheapest_chains(boxes: [OpenBox], turn: Size) -> List<Chain?> {
  proved require turn < boxes.size
  claim are_chains(result, boxes, turn)

  served = boxes[turn]
  var chains: List<Chain?> = List.filled(served.held.size, none)
  for flavor in served.allowed { chains[flavor] = Chain { new_pairs: served.held[flavor] } }

  // No chain passes a flavor twice, so none needs more rounds than there are flavors.
  for _ in 0..chains.size {
    invariant are_chains(chains, boxes, turn)

    var has_improved = false
    for position, box in boxes {
      invariant are_chains(chains, boxes, turn)

      if try_trades(edit chains, box, position) { has_improved = true }
    }

    if not has_improved { break }
  }

  chains
}

// Extends the chains by the trades that this box could make, and returns whether any got cheaper.
fn try_trades(edit chains: List<Chain?>, box: OpenBox, position: Size) -> Bool {
  claim are_extended(old chains, chains, box, position)

  (so_far, given) = cheapest_to_give(chains, box) else return false
  var has_improved = false
  for taken in box.allowed {
    invariant are_extended(old chains, chains, box, position)

    new_pairs = so_far + box.held[taken]
    if chains[taken] is some(known) and known.new_pairs <= new_pairs { continue }
    chains[taken] = Chain { new_pairs, last_trade: Trade { box: position, given } }
    has_improved = true
  }

  has_improved
}

// Returns the cost of a chain once this box has given up a surprise, and which one that is. The
// best one to give is the same whatever the box takes next.
fn cheapest_to_give(chains: [Chain?], box: OpenBox) -> (Int, Size)? {
  claim if result is some((_, given)) { given < chains.size and chains[given] is not none }

  var best: (Int, Size)? = none
  for given in box.surprises {
    new_pairs = (chains[given]?.new_pairs else continue) - (box.held[given] - 1)
    if best is some((fewest, _)) and fewest <= new_pairs { continue }
    best = (new_pairs, given)
  }

  best
}

fn OpenBox.add(edit self, flavor: Size) {
  @surprises.push(flavor)
  @held[flavor] += 1
  @empty_spaces -= 1
}

fn OpenBox.remove(edit self, flavor: Size) {
  _ = @surprises.swap_remove(@surprises.find(flavor) else panic("a box only trades what it has"))
  @held[flavor] -= 1
  @empty_spaces += 1
}

// ## What the proofs keep track of

spec fn OpenBox.is_sound(self) -> Bool {
  @empty_spaces >= 0 and every flavor in @surprises { @allowed.has(flavor) }
}

spec fn are_dealt_from(before: [OpenBox], boxes: [OpenBox]) -> Bool {
  boxes.size == before.size and every turn, box in boxes {
    box.is_sound()
      and box.allowed == before[turn].allowed
      and box.empty_spaces + box.surprises.size
        == before[turn].empty_spaces + before[turn].surprises.size
  }
}

spec fn dealt(boxes: [OpenBox], flavor: Size) -> Int {
  boxes.sum(box => box.surprises.count_of(flavor))
}

spec fn none_is_lost(trays: [Int], spare: [Int], boxes: [OpenBox]) -> Bool {
  spare.size == trays.size
    and every flavor, left in spare { left >= 0 and left + dealt(boxes, flavor) == trays[flavor] }
}

spec fn are_chains(chains: [Chain?], boxes: [OpenBox], turn: Size) -> Bool {
  every flavor, found in chains {
    if found is some(chain) {
      match chain.last_trade {
        some(trade) => trade.box < boxes.size
          and boxes[trade.box].allowed.has(flavor)
          and trade.given < chains.size
          and chains[trade.given] is not none
        none => turn < boxes.size and boxes[turn].allowed.has(flavor)
      }
    }
  }
}

spec fn are_extended(before: [Chain?], chains: [Chain?], box: OpenBox, position: Size) -> Bool {
  chains.size == before.size and every flavor, found in chains {
    found == before[flavor]
      or (found?.last_trade is some(trade)
        and trade.box == position
        and box.allowed.has(flavor)
        and trade.given < chains.size
        and before[trade.given] is not none)
  }
}
