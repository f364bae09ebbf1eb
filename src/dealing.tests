import sim

fn empty_box(empty_spaces: Int, allowed: List<Size> = [0, 1, 2]) -> OpenBox {
  OpenBox { size: :dozen, empty_spaces, held: [0, 0, 0], allowed }
}

test "the most plentiful flavors go first, counting what has been dealt so far" {
  expect deal([3, 9, 5], [empty_box(2)]) == [[1, 2]]
  expect deal([1, 5, 4], List.filled(3, empty_box(1))) == [[1], [1], [2]]
}

test "a scarce flavor is better than a repeat, even of a must-have" {
  expect deal([50, 1, 1], [empty_box(4)]) == [[0, 0, 1, 2]]
  expect deal([50, 1, 2], [OpenBox { ..empty_box(1), held: [1, 0, 0] }]) == [[2]]
}

test "an easygoing box gives up the only flavor that a choosy one accepts" {
  expect deal([2, 1, 0], [empty_box(1), empty_box(1, [0]), empty_box(1, [0])]) == [[1], [0], [0]]
}

test "a chain of trades can pass through several boxes" {
  boxes = [empty_box(1, [0, 1]), empty_box(1, [1, 2]), empty_box(1, [0])]
  expect deal([1, 1, 1], boxes) == [[1], [2], [0]]
}

test "a shortage is shared, and the latest boxes go short first" {
  expect deal([7, 0, 0], List.filled(3, empty_box(4))).map(it => it.size) == [3, 2, 2]
}

test "there may be no boxes, no doughnuts, or nothing that a box accepts" {
  expect deal([1, 1, 1], []).is_empty()
  expect deal([0, 0, 0], [empty_box(2)])[0].is_empty()
  expect deal([5, 5, 5], [empty_box(2, [])])[0].is_empty()
}

// ## Against trying every deal

type Few = Int where 0 <= it <= 3
type Stock = Int where 0 <= it <= 5
type Taste = ruled_out | welcome | has_one | has_two
data Sample { size: BoxSize, spaces: Few, tastes: [Taste; 4] }

// Lower is better. It has the share of its box that each empty space leaves empty, from the largest
// down. Next come how early the short boxes were ordered, the pairs within boxes, and how uneven
// the trays are left.
type Score = (List<Int>, Int, Int, Int)

fn percent_of(box: OpenBox, spaces: Int) -> Int { 100 * spaces / box.size.spaces }

fn score(spare: [Int], boxes: [OpenBox]) -> Score {
  var shares = List<Int>(), earliness = 0
  for turn, box in boxes {
    for empty in 1..=box.empty_spaces { shares.push(percent_of(box, empty)) }
    earliness -= turn * box.empty_spaces
  }

  (
    shares.sorted().reversed(),
    earliness,
    boxes.sum(box => box.held.sum(held => held * (held - 1) / 2)),
    spare.sum(left => left * left),
  )
}

// Tries every way to add flavors from `least` up to the box at `turn`, and any to those after it.
fn best_score(spare: List<Int>, boxes: List<OpenBox>, turn: Int, least: Int) -> Score {
  if turn == boxes.size { return score(spare, boxes) }
  var best = best_score(spare, boxes, turn + 1, 0)
  for flavor in boxes[turn].allowed {
    if flavor < least or spare[flavor] == 0 or boxes[turn].empty_spaces == 0 { continue }
    var next_spare = copy spare, next_boxes = copy boxes
    move(edit next_spare, edit next_boxes[turn], flavor)
    tried = best_score(next_spare, next_boxes, turn, flavor)
    if tried < best { best = tried }
  }

  best
}

fn move(edit spare: List<Int>, edit box: OpenBox, flavor: Size) {
  spare[flavor] -= 1
  box.held[flavor] += 1
  box.empty_spaces -= 1
  box.surprises.push(flavor)
}

fn deal_into(edit spare: List<Int>, edit boxes: List<OpenBox>) {
  for turn, surprises in deal(spare, boxes) {
    for flavor in surprises {
      expect boxes[turn].allowed.has(flavor) and spare[flavor] > 0 and boxes[turn].empty_spaces > 0
      move(edit spare, edit boxes[turn], flavor)
    }
  }
}

fn Sample.box(self) -> OpenBox {
  var box = OpenBox { size: @size, empty_spaces: @spaces, held: [], allowed: [] }
  for flavor, taste in @tastes {
    box.held.push(match taste {
      :has_two => 2
      :has_one => 1
      else => 0
    })

    if taste is not :ruled_out { box.allowed.push(flavor) }
  }

  box
}

test "no other deal is fuller, fairer, more varied or takes more from the plentiful" (
  stock: [Stock; 4],
  samples: [Sample; 3],
) {
  set_time_limit(2m)
  var spare = stock.map(left => Int(left)), boxes = samples.map(sample => sample.box())
  best = best_score(spare, boxes, 0, 0)
  deal_into(edit spare, edit boxes)
  expect score(spare, boxes) == best
}

// ## On days that are too large to try every deal

// These keep the parts of a Score in their order, for up to 30 boxes and counts under 500.
const space_weight = 1_000_000_000_000
const turn_weight = 1_000_000_000
const pair_weight = 10_000

// Whether any round of moves would lower the score. A move fills or empties a space, takes or gives
// up a flavor, or lifts a doughnut off its tray or puts one back. Each part of the score rises ever
// faster, so a deal that no round improves is the best one, as the next test bears out.
pub fn can_improve(spare: [Int], boxes: [OpenBox]) -> Bool {
  counter = spare.size + boxes.size
  var costs: List<List<Int?>> = List.filled(counter + 1, List.filled(counter + 1, none))
  for flavor, left in spare {
    if left > 0 { costs[flavor][counter] = 1 - 2 * left }
    costs[counter][flavor] = 1 + 2 * left
  }

  for turn, box in boxes {
    (at, empty) = (spare.size + turn, box.empty_spaces)
    if empty > 0 {
      costs[counter][at] = -percent_of(box, empty) * space_weight + turn * turn_weight
    }

    costs[at][counter] = percent_of(box, empty + 1) * space_weight - turn * turn_weight
    for flavor in box.allowed { costs[at][flavor] = box.held[flavor] * pair_weight }
    for flavor in box.surprises { costs[flavor][at] = (1 - box.held[flavor]) * pair_weight }
  }

  has_gainful_round(costs)
}

// This is Floyd and Warshall's search.
fn has_gainful_round(take costs: List<List<Int?>>) -> Bool {
  for via in 0..costs.size {
    for from in 0..costs.size {
      first = costs[from][via] else continue
      for to in 0..costs.size {
        cost = first + (costs[via][to] else continue)
        if from == to and cost < 0 { return true }
        costs[from][to] = min(cost, costs[from][to] else cost)
      }
    }
  }

  false
}

test "a round of moves improves every deal but the best" (stock: [Stock; 4], samples: [Sample; 3]) {
  set_time_limit(2m)
  (full_trays, open_boxes) = (stock.map(left => Int(left)), samples.map(sample => sample.box()))
  best = best_score(full_trays, open_boxes, 0, 0)
  for _ in 0..50 {
    var spare = copy full_trays, boxes = copy open_boxes
    for _ in 0..40 {
      (turn, flavor) = (Sim.below(3), Size(Sim.below(4)))
      if boxes[turn].allowed.has(flavor) and spare[flavor] > 0 and boxes[turn].empty_spaces > 0 {
        move(edit spare, edit boxes[turn], flavor)
      }
    }

    expect can_improve(spare, boxes) == (score(spare, boxes) != best)
  }
}

type BoxCount = Int where 1 <= it <= 30
type FlavorCount = Int where 1 <= it <= 12

test "nothing improves a deal of up to thirty boxes" (box_count: BoxCount, flavors: FlavorCount) {
  set_time_limit(2m)
  (most, choosiness) = (1 + Sim.below(1 + 16 * box_count / flavors), Sim.below(9))
  var spare = List.filled_by(flavors, _ => Sim.below(most + 1)), boxes = List<OpenBox>()
  for _ in 0..box_count {
    size = sim.one_of([BoxSize.dozen, :dozen, :half_dozen])
    var box = OpenBox {
      size,
      empty_spaces: size.spaces,
      held: List.filled(flavors, 0),
      allowed: [],
    }

    for flavor in 0..flavors {
      if Sim.below(10) < choosiness { continue }
      box.allowed.push(flavor)
      if Sim.below(3) == 0 { box.held[flavor] = Sim.below(box.empty_spaces + 1) }
      box.empty_spaces -= box.held[flavor]
    }

    boxes.push(box)
  }

  deal_into(edit spare, edit boxes)
  expect not can_improve(spare, boxes)
}
