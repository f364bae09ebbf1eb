// What a flavor contains, as its label says, and whether that clashes with a box.

pub table Allergen | label: Str {
  peanuts          | "peanuts"
  tree_nuts        | "tree nuts"
  milk             | "milk"
  egg              | "egg"
  wheat            | "wheat"
  soy              | "soy"
  sesame           | "sesame"
}

// By flavor. One that isn't here is unlabeled.
pub type Labels = Map<Text, List<Allergen>>

// Whether a flavor with this label has something that a box avoids.
pub fn clashes(contains: [Allergen]?, avoids: [Allergen]) -> Bool {
  claim result
    == any allergen: Allergen { avoids.has(allergen) and contains?.has(allergen) != false }

  labeled = contains else return not avoids.is_empty()  // It counts as containing all seven.
  avoids.any(allergen => labeled.has(allergen))
}

// Why a flavor clashes with a box.
pub data Clash { key flavor: Text, allergens: List<Allergen>, is_unlabeled: Bool }

pub fn Clash.new(flavor: Str, contains: [Allergen]?, avoids: [Allergen]) -> Clash {
  allergens = avoids.filter(allergen => clashes(contains, [allergen]))
  Clash { flavor, allergens, is_unlabeled: contains is none }
}

pub fn Clash.cause(self) -> Text {
  verb = if @is_unlabeled { "isn't labeled, so it counts as containing" } else { "contains" }
  "{@flavor} {verb} {listed(@allergens)}"
}

// Gives each of them once, in the order above.
pub fn in_order(allergens: [Allergen]) -> List<Allergen> {
  claim every allergen: Allergen { result.has(allergen) == allergens.has(allergen) }

  Allergen.all.filter(allergen => allergens.has(allergen))
}

pub fn toggled(allergens: [Allergen], allergen: Allergen, is_ticked: Bool) -> List<Allergen> {
  Allergen.all.filter(other => if other == allergen { is_ticked } else { allergens.has(other) })
}

// What one person has ticked and unticked on a label. It's applied to the label as that's then
// saved, so that it can't undo anyone else's correction.
pub data Correction {
  added: List<Allergen> = [],
  removed: List<Allergen> = [],
  says_none: Bool? = none,  // whether they left "None of these" ticked, once they've begun
}

// Unticking their own tick only takes that back, in case a colleague has saved the same allergen.
pub fn Correction.after(self, shown: [Allergen], chosen: [Allergen]?) -> Correction {
  ticked = chosen else []
  Correction {
    added: ticked.filter(it => @added.has(it) or not shown.has(it)),
    removed: in_order(@removed + shown.filter(it => not (ticked.has(it) or @added.has(it)))),
    says_none: chosen?.size == 0,
  }
}

pub fn Correction.applied_to(self, label: [Allergen]?) -> List<Allergen>? {
  claim every allergen: Allergen {
    (result?.has(allergen) == true)
      == (@added.has(allergen) or (label?.has(allergen) == true and not @removed.has(allergen)))
  }

  claim if result?.size == 0 { @says_none == true or label?.size == 0 }

  contains = in_order(@added + (label else []).filter(it => not @removed.has(it)))
  if contains.is_empty() and not (@says_none else (label?.size == 0)) { return none }
  some(contains)
}

pub fn listed(allergens: [Allergen]) -> Text { allergens.map(it => it.label).join(", ") }
