// What a flavor contains, as its label says.

pub table Allergen | label: Str {
  peanuts          | "peanuts"
  tree_nuts        | "tree nuts"
  milk             | "milk"
  egg              | "egg"
  wheat            | "wheat"
  soy              | "soy"
  sesame           | "sesame"
}

// Gives each of them once, in the order above.
pub fn in_order(allergens: [Allergen]) -> List<Allergen> {
  claim every allergen: Allergen { result.has(allergen) == allergens.has(allergen) }

  Allergen.all.filter(allergen => allergens.has(allergen))
}

pub fn toggled(allergens: [Allergen], allergen: Allergen, is_ticked: Bool) -> List<Allergen> {
  Allergen.all.filter(other => if other == allergen { is_ticked } else { allergens.has(other) })
}

pub fn listed(allergens: [Allergen]) -> Text { allergens.map(it => it.label).join(", ") }
