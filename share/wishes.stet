// What a customer asks for, and how far their box has got.
import ./allergens { Allergen, Clash, Labels, in_order, toggled }

pub table BoxSize | spaces: Int | label: Str {
  half_dozen      | 6           | "Half dozen"
  dozen           | 12          | "Dozen"
}

// `must_haves` has an item for each doughnut, so a flavor may be there several times.
pub data Wishes {
  size: BoxSize = :dozen,
  must_haves: List<Text> = [],
  nevers: List<Text> = [],
  avoids: List<Allergen> = [],
}

pub fn Wishes.clashes(self, flavor: Str, labels: Labels) -> Bool {
  not @avoids.is_empty() and allergens.clashes(labels.get(flavor), @avoids)
}

// Gives each clashing flavor among these doughnuts once, by name.
pub fn Wishes.clashes_among(self, doughnuts: [Text], labels: Labels) -> List<Clash> {
  claim every flavor: Text {
    result.any(clash => clash.flavor == flavor)
      == (doughnuts.has(flavor) and @clashes(flavor, labels))
  }

  clashing = Set.of(doughnuts.filter(flavor => @clashes(flavor, labels)).sorted())
  clashing.map(flavor => Clash(flavor, labels.get(flavor), @avoids))
}

pub fn Wishes.rules_out(self, flavor: Str, labels: Labels) -> Bool {
  @nevers.has(flavor) or @clashes(flavor, labels)
}

pub fn Wishes.with_count(self, flavor: Str, count: Int) -> Wishes {
  others = @must_haves.filter(other => other != flavor)
  Wishes { ..self, must_haves: (others + List.filled(count, Text(flavor))).sorted() }
}

// Ruling a flavor out also takes it off the must-haves.
pub fn Wishes.with_never(self, flavor: Str, is_never: Bool) -> Wishes {
  others = @nevers.filter(other => other != flavor)
  if not is_never { return Wishes { ..self, nevers: others } }
  Wishes { ..@with_count(flavor, 0), nevers: (others + [Text(flavor)]).sorted() }
}

// Ticking an allergen also takes the clashing flavors off the must-haves.
pub fn Wishes.with_allergen(self, allergen: Allergen, is_avoided: Bool, labels: Labels) -> Wishes {
  ticked = Wishes { ..self, avoids: toggled(@avoids, allergen, is_avoided) }
  if not is_avoided { return ticked }
  Wishes { ..ticked, must_haves: @must_haves.filter(flavor => not ticked.clashes(flavor, labels)) }
}

// The nevers and allergens that a customer has unticked in one form.
pub data Unticked { nevers: List<Text> = [], avoids: List<Allergen> = [] }

pub fn Unticked.after(self, was: Wishes, now: Wishes) -> Unticked {
  Unticked {
    nevers: (@nevers + was.nevers).filter(flavor => not now.nevers.has(flavor)),
    avoids: (@avoids + was.avoids).filter(allergen => not now.avoids.has(allergen)),
  }
}

// Adds the nevers and allergens of `others`, apart from any that were unticked in this box. A
// must-have comes off if one that's added rules it out.
pub fn Wishes.gaining(self, others: Wishes, unticked: Unticked, labels: Labels) -> Wishes {
  claim result.size == @size
  claim every flavor: Text {
    result.nevers.has(flavor)
      == (@nevers.has(flavor) or (others.nevers.has(flavor) and not unticked.nevers.has(flavor)))
  }

  claim every allergen: Allergen {
    result.avoids.has(allergen)
      == (@avoids.has(allergen)
        or (others.avoids.has(allergen) and not unticked.avoids.has(allergen)))
  }

  claim every flavor: Text {
    count_of(result.must_haves, flavor) == count_of(@must_haves, flavor)
      or (result.rules_out(flavor, labels) and not result.must_haves.has(flavor))
  }

  gained = Wishes {
    nevers: others.nevers.filter(it => not (@nevers.has(it) or unticked.nevers.has(it))),
    avoids: others.avoids.filter(it => not (@avoids.has(it) or unticked.avoids.has(it))),
  }

  Wishes {
    size: @size,
    must_haves: @must_haves.filter(flavor => not gained.rules_out(flavor, labels)),
    nevers: (@nevers + gained.nevers).sorted(),
    avoids: in_order(@avoids + gained.avoids),
  }
}

pub type Progress = waiting | packed | collected

pub fn count_of(doughnuts: [Text], flavor: Str) -> Size {
  claim (result > 0) == doughnuts.has(flavor)

  doughnuts.count(doughnut => doughnut == flavor)
}

pub type BoxName = Text
  where not it.is_blank() and it.char_count() <= 100, "Enter a name of up to 100 characters."

pub type Note = Text where it.char_count() <= 200, "Keep the note to 200 characters."
