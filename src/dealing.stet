// Chooses the surprises. In order of importance, it:
// 1. fills as many spaces as the nevers allow, and spreads any shortage evenly,
// 2. puts as few pairs of the same flavor in boxes as it can, and
// 3. takes from the flavors with the most left.
//
// It deals one doughnut at a time. Simply taking the best one from the trays could use up all that
// a choosier box would accept, so a box may also take a surprise from another, which then takes
// something else. Always using the cheapest such chain keeps the whole deal the best there is. This
// is the method of successive shortest paths for a minimum-cost flow.
//
// A flavor is a position in `spare`, and in each box's `held`. This only proposes, and filling.stet
// checks each doughnut as it goes in.

pub data OpenBox {
  empty_spaces: Int,
  held: List<Int>,  // This includes the surprises.
  allowed: List<Size>,
  surprises: List<Size> = [],
}

// A box gives up a surprise, to take another flavor in its place.
data Trade { box: Size, given: Size }

// The cheapest known way to fill a space that ends with taking a certain flavor from its tray. With
// no trade, that doughnut goes straight in the space.
data Chain { new_pairs: Int, last_trade: Trade? = none }

// Returns each box's surprises. If there aren't enough, the later boxes go short first.
pub fn deal(take spare: List<Int>, take boxes: List<OpenBox>) -> List<List<Size>> {
  most_spaces = boxes.map(box => box.empty_spaces).max() else 0

  // The emptiest boxes go first. One that can't be served now never can, and drops out.
  for level in reverse 1..=most_spaces {
    for turn in 0..boxes.size {
      if boxes[turn].empty_spaces == level { deal_one(edit spare, edit boxes, turn) }
    }
  }

  boxes.map(box => box.surprises.sorted())
}

fn deal_one(edit spare: List<Int>, edit boxes: List<OpenBox>, turn: Size) {
  chains = cheapest_chains(boxes, turn)
  var flavor = best_tray(spare, chains) else return
  spare[flavor] -= 1
  while chains[flavor]?.last_trade is some(trade) {
    boxes[trade.box].remove(trade.given)
    boxes[trade.box].add(flavor)
    flavor = trade.given
  }

  boxes[turn].add(flavor)
}

fn best_tray(spare: [Int], chains: [Chain?]) -> Size? {
  var choices = List<(Int, Int, Size)>()
  for flavor, found in chains {
    if found is some(chain) and spare[flavor] > 0 {
      choices.push((chain.new_pairs, -spare[flavor], flavor))
    }
  }

  choices.min()?.2
}

// Returns the cheapest chain to each flavor, if there is one. This is Bellman and Ford's search.
fn cheapest_chains(boxes: [OpenBox], turn: Size) -> List<Chain?> {
  served = boxes[turn]
  var chains: List<Chain?> = List.filled(served.held.size, none)
  for flavor in served.allowed { chains[flavor] = Chain { new_pairs: served.held[flavor] } }

  // No chain passes a flavor twice, so none needs more rounds than there are flavors.
  for _ in 0..chains.size {
    var has_improved = false
    for position, box in boxes {
      if try_trades(edit chains, box, position) { has_improved = true }
    }

    if not has_improved { break }
  }

  chains
}

// Extends the chains by the trades that this box could make, and returns whether any got cheaper.
fn try_trades(edit chains: List<Chain?>, box: OpenBox, position: Size) -> Bool {
  (so_far, given) = cheapest_to_give(chains, box) else return false
  var has_improved = false
  for taken in box.allowed {
    new_pairs = so_far + box.held[taken]
    if chains[taken] is some(known) and known.new_pairs <= new_pairs { continue }
    chains[taken] = Chain { new_pairs, last_trade: Trade { box: position, given } }
    has_improved = true
  }

  has_improved
}

// Returns the cost of a chain once this box has given up a surprise, and which one that is. The
// best one to give is the same whatever the box takes next.
fn cheapest_to_give(chains: [Chain?], box: OpenBox) -> (Int, Size)? {
  var best: (Int, Size)? = none
  for given in box.surprises {
    new_pairs = (chains[given]?.new_pairs else continue) - (box.held[given] - 1)
    if best is some((fewest, _)) and fewest <= new_pairs { continue }
    best = (new_pairs, given)
  }

  best
}

fn OpenBox.add(edit self, flavor: Size) {
  @surprises.push(flavor)
  @held[flavor] += 1
  @empty_spaces -= 1
}

fn OpenBox.remove(edit self, flavor: Size) {
  _ = @surprises.swap_remove(@surprises.find(flavor) else panic("a box only trades what it has"))
  @held[flavor] -= 1
  @empty_spaces += 1
}
