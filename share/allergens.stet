// What a flavor contains, as its label says, and whether that clashes with a box.

pub table Allergen | label: Str {
  peanuts          | "peanuts"
  tree_nuts        | "tree nuts"
  milk             | "milk"
  egg              | "egg"
  wheat            | "wheat"
  soy              | "soy"
  sesame           | "sesame"
}

// By flavor. One that isn't here is unlabeled.
pub type Labels = Map<Text, List<Allergen>>

// Whether a flavor with this label has something that a box avoids.
pub fn clashes(contains: [Allergen]?, avoids: [Allergen]) -> Bool {
  claim result
    == any allergen: Allergen { avoids.has(allergen) and contains?.has(allergen) != false }

  labeled = contains else return not avoids.is_empty()  // It counts as containing all seven.
  avoids.any(allergen => labeled.has(allergen))
}

// Why a flavor clashes with a box.
pub data Clash { key flavor: Text, allergens: List<Allergen>, is_unlabeled: Bool }

pub fn Clash.new(flavor: Str, contains: [Allergen]?, avoids: [Allergen]) -> Clash {
  allergens = avoids.filter(allergen => clashes(contains, [allergen]))
  Clash { flavor, allergens, is_unlabeled: contains is none }
}

pub fn Clash.cause(self) -> Text {
  verb = if @is_unlabeled { "isn't labeled, so it counts as containing" } else { "contains" }
  "{@flavor} {verb} {listed(@allergens)}"
}

// Gives each of them once, in the order above.
pub fn in_order(allergens: [Allergen]) -> List<Allergen> {
  claim every allergen: Allergen { result.has(allergen) == allergens.has(allergen) }

  Allergen.all.filter(allergen => allergens.has(allergen))
}

pub fn toggled(allergens: [Allergen], allergen: Allergen, is_ticked: Bool) -> List<Allergen> {
  Allergen.all.filter(other => if other == allergen { is_ticked } else { allergens.has(other) })
}

pub fn listed(allergens: [Allergen]) -> Text { allergens.map(it => it.label).join(", ") }
