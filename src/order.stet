// One box: what was asked for, and what the baker has added. It doesn't say whose it is.
import ../share/allergens { Clash, Labels }
import ../share/wishes { Progress, Wishes, count_of }
import ./dealing { OpenBox }

pub data Order {
  wishes: Wishes,
  surprises: List<Text> = [],
  progress: Progress = :waiting,
  offer: Size? = none,  // a position in its day's `offers`
}
  // A box never contains a flavor that its customer ruled out, and is never overfilled.
  where wishes.must_haves.all(flavor => not wishes.nevers.has(flavor))
    and surprises.all(flavor => not wishes.nevers.has(flavor))
    and wishes.must_haves.size + surprises.size <= wishes.size.spaces

// A box's doughnuts are only set here, so every caller has to prove the `where` above.
pub fn Order.new(wishes: Wishes, offer: Size?, surprises: List<Text> = []) -> Order {
  proved require suits(wishes, surprises)
  claim never panics

  Order { wishes, surprises, offer }
}

pub spec fn suits(wishes: Wishes, surprises: [Text]) -> Bool {
  wishes.must_haves.size + surprises.size <= wishes.size.spaces
    and every flavor in wishes.must_haves { not wishes.nevers.has(flavor) }
    and every flavor in surprises { not wishes.nevers.has(flavor) }
}

pub fn Order.holds(self, flavor: Str) -> Int {
  claim if @wishes.nevers.has(flavor) { result == 0 }

  count_of(@wishes.must_haves, flavor) + count_of(@surprises, flavor)
}

// These are the baker's to fill, and any that are left after the fill are flagged.
pub fn Order.empty_spaces(self) -> Int {
  claim result >= 0

  @wishes.size.spaces - @wishes.must_haves.size - @surprises.size
}

// Only a corrected label can put a box on hold.
pub fn Order.is_held(self, labels: Labels) -> Bool {
  @progress is not :collected
    and (@wishes.must_haves.any(flavor => @wishes.clashes(flavor, labels))
      or @has_clashing_surprise(labels))
}

// Why it's on hold, for someone who can see these of its surprises.
pub fn Order.hold(self, shown: [Text], labels: Labels) -> List<Clash> {
  if @progress is :collected { return [] }
  @wishes.clashes_among(@wishes.must_haves + shown, labels)
}

// Once it's been handed over, all that can be done about a clash is to tell its customer.
pub fn Order.warning(self, labels: Labels) -> List<Clash> {
  if @progress is not :collected { return [] }
  @wishes.clashes_among(@wishes.must_haves + @surprises, labels)
}

pub fn Order.has_clashing_surprise(self, labels: Labels) -> Bool {
  @surprises.any(flavor => @wishes.clashes(flavor, labels))
}

pub fn Order.to_deal(self, flavors: [Text], kept_out: [Text], labels: Labels) -> OpenBox {
  claim result.size == @wishes.size
  claim result.empty_spaces == @empty_spaces() and result.surprises.is_empty()
  claim result.held == flavors.map(flavor => @holds(flavor))
  claim every position: Size {
    result.allowed.has(position)
      == (position < flavors.size
        and not @wishes.nevers.has(flavors[position])
        and not @wishes.clashes(flavors[position], labels)
        and not kept_out.has(flavors[position]))
  }

  var box = OpenBox { size: @wishes.size, empty_spaces: @empty_spaces(), held: [], allowed: [] }
  for position, flavor in flavors {
    box.held.push(@holds(flavor))
    if not (@wishes.rules_out(flavor, labels) or kept_out.has(flavor)) {
      box.allowed.push(position)
    }
  }

  box
}
