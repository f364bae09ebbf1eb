// A plain model of one day, written from NOTES.md. It shares no code with `Bake`.
import sim
import ../share/allergens { Allergen }
import ../share/day { Count, Remedy, Stage }
import ../share/wishes { BoxSize, Progress, Wishes }
import ./dealing { OpenBox, can_improve }

// A shop doesn't have the last of these until staff create it.
pub const flavor_names: List<Text> = [
  "Honey Glazed", "Lemon Drizzle", "Maple Pecan", "Raspberry Jam", "Walnut Crunch",
]

pub type Step =
  | place(Wishes)
  | change(number: Int, wishes: Wishes)
  | withdraw(number: Int)
  | introduce(flavor: Text)  // This creates it, or brings it back.
  | retire(flavor: Text)
  | relabel(flavor: Text, label: List<Allergen>?)
  | set_counts(Map<Text, Count>)
  | take_off(flavor: Text, gone: Int)
  | close_early
  | pass_cutoff
  | postpone
  | resume_orders
  | refill
  | swap(number: Int, given: Text, taken: Text)
  | confirm
  | reopen
  | set_progress(number: Int, progress: Progress)
  | cancel(number: Int)

pub data PlainBox {
  number: Int,
  wishes: Wishes,
  surprises: List<Text> = [],  // in alphabetical order
  progress: Progress = :waiting,
}

fn spaces_in(wishes: Wishes) -> Int {
  if wishes.size is :dozen { 12 } else { 6 }
}

pub fn PlainBox.doughnuts(self) -> List<Text> { @wishes.must_haves + @surprises }
fn PlainBox.holds(self, flavor: Str) -> Int { @doughnuts().count(it => it == flavor) }
fn PlainBox.empty_spaces(self) -> Int { spaces_in(@wishes) - @doughnuts().size }

pub data PlainDay {
  counts: Map<Text, Count>,
  given: Map<Text, Count>,  // what staff last gave each flavor, by posting or changing its count
  unretired: List<Text>,
  labels: Map<Text, List<Allergen>>,  // An unlabeled flavor isn't here.
  boxes: List<PlainBox> = [],
  offered: Map<Int, List<Text>> = Map(),  // by box number
  stage: Stage = :ordering,
  is_past_cutoff: Bool = false,
  orders_taken: Int = 0,
}

pub fn PlainDay.spare(self, flavor: Str) -> Int {
  (@counts.get(flavor) else 0) - @boxes.sum(box => box.holds(flavor))
}

pub fn PlainDay.reserved(self, flavor: Str) -> Int {
  @boxes.sum(box => box.wishes.must_haves.count(it => it == flavor))
}

pub fn PlainDay.room(self) -> Int {
  @counts.values().sum(count => Int(count)) - @boxes.sum(box => spaces_in(box.wishes))
}

// Returns what the next day starts from.
pub fn PlainDay.suggestion(self) -> List<(Text, Int)> {
  made = flavor_names.filter(flavor => @unretired.has(flavor) and (@given.get(flavor) else 0) > 0)
  made.map(flavor => (flavor, Int(@given[flavor])))
}

pub fn PlainDay.flags(self) -> List<Int> {
  @boxes.map(box => if @stage is :ordering { 0 } else { box.empty_spaces() })
}

fn PlainDay.on_offer(self) -> List<Text> {
  flavor_names.filter(flavor => @counts.has(flavor) or @unretired.has(flavor))
}

// Returns the allergens in a flavor that this box avoids.
fn PlainDay.avoided_in(self, flavor: Str, box: PlainBox) -> List<Allergen> {
  contains = if @labels.has(flavor) { @labels[flavor] } else { Allergen.all.list() }
  contains.filter(allergen => box.wishes.avoids.has(allergen))
}

pub fn PlainDay.clashing(self, flavors: [Text], box: PlainBox) -> List<Text> {
  flavor_names.filter(flavor => flavors.has(flavor) and @avoided_in(flavor, box).size > 0)
}

fn PlainDay.accepted_by(self, box: PlainBox) -> List<Text> {
  refused = box.wishes.nevers + @clashing(flavor_names, box)
  @offered[box.number].filter(flavor => not refused.has(flavor))
}

pub fn PlainDay.kept_out(self, box: PlainBox) -> List<Text> {
  refused = box.wishes.nevers + @clashing(flavor_names, box)
  @counts.keys().filter(it => not @offered[box.number].has(it) and not refused.has(it))
}

// Returns the flavors that have this box on hold.
pub fn PlainDay.hold(self, box: PlainBox) -> List<Text> {
  if box.progress is :collected { [] } else { @clashing(box.doughnuts(), box) }
}

// Returns each flavor of the hold that's among these doughnuts, with the allergens that clash.
pub fn PlainDay.causes(self, box: PlainBox, shown: [Text]) -> List<(Text, List<Allergen>)> {
  @hold(box).filter(flavor => shown.has(flavor)).map(flavor => (flavor, @avoided_in(flavor, box)))
}

// Returns the same for a box that has been handed over, whose customer is warned.
pub fn PlainDay.warning(self, box: PlainBox) -> List<(Text, List<Allergen>)> {
  taken_home = if box.progress is :collected { box.doughnuts() } else { [] }
  @clashing(taken_home, box).map(flavor => (flavor, @avoided_in(flavor, box)))
}

fn PlainDay.has_unpacked_clashing_surprise(self) -> Bool {
  @boxes.any(box => box.progress is :waiting and @clashing(box.surprises, box).size > 0)
}

pub fn PlainDay.remedy(self) -> Remedy? {
  if @stage is :reviewing and @has_unpacked_clashing_surprise() { return Remedy.clear_clashes }
  if @stage is not :reviewing or @flags().sum() == 0 { return none }
  if @fewest_flags() < @flags().sum() { return Remedy.fill_again }
  can_top_up = @boxes.any(box => box.progress is :waiting and box.empty_spaces() > 0)
  if can_top_up { Remedy.bake_more } else { Remedy.unpack }
}

fn PlainDay.position(self, number: Int) -> Size? { @boxes.find_where(box => box.number == number) }

// These are rules 1 to 3.
fn PlainDay.keeps_promises(self) -> Bool {
  @boxes.all(box => box.empty_spaces() >= 0 and box.wishes.nevers.all(it => box.holds(it) == 0))
    and @boxes.all(box => box.surprises.all(it => @offered[box.number].has(it)))
    and flavor_names.all(flavor => @spare(flavor) >= 0)
}

fn PlainDay.has_clashing_must_have(self, wishes: Wishes) -> Bool {
  @clashing(wishes.must_haves, PlainBox { number: 0, wishes }).size > 0
}

// Returns the day after a step, or none if that should be refused. Several fills may be equally
// good, so where one is due, this judges the fill that's `shown` and goes on from that.
pub fn PlainDay.after(self, step: Step, shown: [PlainBox]) -> PlainDay? {
  var next = copy self
  match (step, @stage) {
    (:place(wishes), :ordering) => {
      next.orders_taken += 1
      next.boxes.push(PlainBox { number: next.orders_taken, wishes })
      next.offered[next.orders_taken] = @on_offer()
      if next.room() < 0 or @has_clashing_must_have(wishes) { return none }
    }
    (:change(number, wishes), :ordering) => {
      next.boxes[try @position(number)].wishes = wishes
      next.offered[number] = @on_offer()
      if next.room() < min(0, @room()) or @has_clashing_must_have(wishes) { return none }
    }
    (:withdraw(number), :ordering) => _ = next.boxes.remove(try @position(number))
    (:introduce(flavor), _) => next.unretired.push(flavor)
    (:retire(flavor), _) => next.unretired.retain(it => it != flavor)
    (:relabel(flavor, some(label)), _) => next.labels[flavor] = label
    (:relabel(flavor, none), _) => _ = next.labels.swap_remove(flavor)
    (:set_counts(counts), _) if counts == @counts => {}
    (:set_counts(counts), :ordering | :reviewing) => {
      for flavor in flavor_names {
        if counts.get(flavor) != @counts.get(flavor) {
          next.given[flavor] = counts.get(flavor) else 0
        }
      }

      next.counts = counts
      next.clear_fill()
      if @stage is :reviewing and next.keeps_promises() { next.take_fill(shown) }
    }
    (:take_off(flavor, gone), _) => {
      next.counts[flavor] = try Count.of((try @counts.get(flavor)) - gone)
      next.counts.retain((_, count) => count > 0)
      if next.counts.is_empty() { return none }
    }
    (:close_early | :pass_cutoff, _) => {
      if step is :pass_cutoff { next.is_past_cutoff = true }
      if @stage is :ordering { next.take_fill(shown) }
    }
    (:postpone | :resume_orders, :ordering | :reviewing) => {
      if step is :resume_orders and @is_past_cutoff { return none }
      if @boxes.any(box => box.progress is not :waiting) { return none }
      next.clear_fill()
      (next.stage, next.is_past_cutoff) = (:ordering, false)
    }
    (:refill, :reviewing) => next.take_fill(shown)
    (:swap(number, given, taken), :reviewing) => {
      edit box = next.boxes[try @position(number)]
      if box.progress is not :waiting or @spare(taken) == 0 { return none }
      if not @accepted_by(box).has(taken) { return none }
      box.surprises[try box.surprises.find(given)] = taken
      box.surprises.sort()
    }
    (:confirm, :reviewing) if not @has_unpacked_clashing_surprise() => next.stage = :confirmed
    (:reopen, :confirmed) => next.stage = :reviewing
    (:set_progress(number, progress), _) => {
      edit box = next.boxes[try @position(number)]
      is_handover = box.progress is not :waiting and progress is not :waiting
      if @stage is not :confirmed and not is_handover { return none }
      if progress is not :waiting and @hold(box).size > 0 { return none }
      box.progress = progress
    }
    (:cancel(number), _) => {
      if next.boxes.remove(try @position(number)).progress is :collected { return none }
      if @stage is :reviewing and next.flags().sum() > next.fewest_flags() { next.take_fill(shown) }
    }
    else => return none
  }

  if next.keeps_promises() { next } else { none }
}

fn PlainDay.clear_fill(edit self) {
  for edit box in @boxes {
    if box.progress is :waiting { box.surprises.clear() }
  }
}

// These are rules 4 and 5.
fn PlainDay.take_fill(edit self, shown: [PlainBox]) {
  @stage = :reviewing
  expect shown.size == @boxes.size
  for position, box in shown {
    if @boxes[position].progress is :waiting { @boxes[position].surprises = box.surprises }
  }

  unpacked = @boxes.filter(box => box.progress is :waiting).map(box => OpenBox {
    size: box.wishes.size,
    empty_spaces: box.empty_spaces(),
    held: flavor_names.map(flavor => box.holds(flavor)),
    allowed: positions(@accepted_by(box)),
    surprises: positions(box.surprises),
  })

  expect @keeps_promises() and @flags().sum() == @fewest_flags()
  expect @flags() == @fair_flags()
  expect not @has_unpacked_clashing_surprise()
  expect not can_improve(flavor_names.map(flavor => @spare(flavor)), unpacked)
}

fn positions(flavors: [Text]) -> List<Size> { flavors.filter_map(it => flavor_names.find(it)) }

fn flavor_sets() -> List<List<Text>> {
  var sets: List<List<Text>> = [[]]
  for flavor in flavor_names { sets += sets.map(set => set + [copy flavor]) }

  sets
}

// The boxes that accept only some set of flavors go short by whatever those trays lack. By Hall's
// theorem, the worst such set gives the whole shortage.
fn PlainDay.fewest_flags(self) -> Int {
  var cleared = copy self
  cleared.clear_fill()
  unpacked = cleared.boxes.filter(box => box.progress is :waiting)
  shortages = flavor_sets().map(set => {
    choosy = unpacked.filter(box => @accepted_by(box).all(it => set.has(it)))
    choosy.sum(box => box.empty_spaces()) - set.sum(flavor => cleared.spare(flavor))
  })

  packed = @boxes.filter(box => box.progress is not :waiting)
  (shortages.max() else 0) + packed.sum(box => box.empty_spaces())
}

// Each next doughnut goes to the box with the largest share of its spaces empty, or the earliest of
// those, that can still be given one. By Hall's theorem a box can, unless some set of trays that
// has all its flavors is used up by the boxes that accept nothing else.
fn PlainDay.fair_flags(self) -> List<Int> {
  var cleared = copy self
  cleared.clear_fill()
  sets = flavor_sets()
  all_sets = List.filled_by(sets.size, set => set)
  draws_on = @boxes.map(box => {
    accepted = @accepted_by(box)
    all_sets.filter(set => accepted.all(it => sets[set].has(it)))
  })

  var flags = cleared.flags(), left = sets.map(set => set.sum(flavor => cleared.spare(flavor)))
  loop {
    hopeful = List.filled_by(@boxes.size, it => it).filter(it => {
      @boxes[it].progress is :waiting and flags[it] > 0 and draws_on[it].all(set => left[set] > 0)
    })

    next = hopeful.min_by(
      it => (-100 * flags[it] / spaces_in(@boxes[it].wishes), @boxes[it].number)
    ) else return flags
    flags[next] -= 1
    for set in draws_on[next] { left[set] -= 1 }
  }
}

// ## Drawing steps

pub fn drawn_day() -> PlainDay {
  unretired = flavor_names.filter(flavor => flavor == flavor_names[0] or Sim.below(4) > 0)
  var labels = Map<Text, List<Allergen>>()
  for flavor in flavor_names {
    if unretired.has(flavor) and drawn_label() is some(label) { labels[flavor] = label }
  }

  counts = drawn_counts(unretired)
  PlainDay { counts, given: counts, unretired, labels }
}

fn drawn_allergens() -> List<Allergen> { Allergen.all.filter(_ => Sim.below(4) == 0) }

fn drawn_label() -> List<Allergen>? {
  if Sim.below(6) == 0 { none } else { some(drawn_allergens()) }
}

// They're few enough that a day is often short, and a flavor is often off the menu.
fn drawn_counts(flavors: [Text]) -> Map<Text, Count> {
  most = sim.one_of([6, 15, 30, 60])
  on_menu = flavors.filter(flavor => flavor == flavor_names[0] or Sim.below(5) > 0)
  Map.of(on_menu, flavor => (flavor, Count(1 + Sim.below(most))))
}

// Now and then these contradict themselves, or overfill the box.
fn drawn_wishes() -> Wishes {
  picks = sim.one_of([0, 0, 0, 1, 1, 2, 3, 4, 6, 7])
  must_haves = List.filled_by(picks, _ => sim.one_of(flavor_names)).sorted()
  choosiness = Sim.below(5)
  nevers =
    flavor_names.filter(it => Sim.below(if must_haves.has(it) { 60 } else { 5 }) < choosiness)
  avoids = if Sim.below(2) == 0 { drawn_allergens() } else { [] }
  Wishes { size: sim.one_of([BoxSize.half_dozen, :half_dozen, :dozen]), must_haves, nevers, avoids }
}

// Where it can, this often puts the box on hold.
fn PlainDay.drawn_correction(self, box: PlainBox?) -> Step {
  if box is some(it)
      and it.doughnuts().size > 0
      and it.wishes.avoids.size > 0
      and Sim.below(3) > 0 {
    return :relabel(sim.one_of(it.doughnuts()), some([sim.one_of(it.wishes.avoids)]))
  }

  :relabel(sim.one_of(@on_offer()), drawn_label())
}

// This often changes just one count, as staff mostly do.
fn PlainDay.drawn_recount(self) -> Step {
  if Sim.below(10) == 0 { return :set_counts(@counts) }
  drawn = drawn_counts(@on_offer())
  if drawn.is_empty() or Sim.below(3) > 0 { return :set_counts(drawn) }
  changed = sim.one_of(drawn.keys())
  listed = flavor_names.filter(flavor => flavor == changed or @counts.has(flavor))
  :set_counts(Map.of(listed, it => (it, if it == changed { drawn[it] } else { @counts[it] })))
}

// This is often at the edge of what's spare, or of the count.
fn PlainDay.drawn_taking_off(self) -> Step {
  flavor = sim.one_of(flavor_names)
  edge = sim.one_of([@spare(flavor), @counts.get(flavor) else 0])
  :take_off(flavor, max(1, sim.one_of([1 + Sim.below(4), edge, edge, edge + 1])))
}

// Most steps suit the stage, so that a day gets as far as packing. The rest may be anything.
pub fn PlainDay.drawn_step(self) -> Step {
  box = if @boxes.is_empty() or Sim.below(10) == 0 { none } else { some(sim.one_of(@boxes)) }
  number = box?.number else Sim.below(@orders_taken + 2)
  placing = List.filled_by(12, _ => Step.place(drawn_wishes()))
  changing = List.filled(3, Step.change(number, drawn_wishes()))
  swapping = List.filled(5, Step.swap(number, sim.one_of(flavor_names), sim.one_of(flavor_names)))
  packing = Progress.all.map(progress => Step.set_progress(number, progress))
  recounting = @drawn_recount()
  missing = flavor_names.filter(flavor => not @on_offer().has(flavor))
  listing = missing.map(flavor => Step.introduce(flavor)) + [:retire(sim.one_of(flavor_names))]
  relabeling = @drawn_correction(box)
  steps: List<Step> = match if Sim.below(6) == 0 { sim.one_of(Stage.all) } else { @stage } {
    :ordering => placing + changing + [:withdraw(number), :close_early, :pass_cutoff]
    :reviewing =>
      swapping + [:refill, :confirm, :confirm, sim.one_of([Step.postpone, :resume_orders])]
    :confirmed => packing + [:reopen, :reopen]
  }

  at_any_stage = [relabeling, recounting, @drawn_taking_off()].flat_map(it => List.filled(2, it))
  sim.one_of(steps + listing + at_any_stage + [:cancel(number)])
}
