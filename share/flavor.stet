// A kind of doughnut, and how it's drawn.
import ./allergens { Allergen, Labels }

// Orders and menus refer to a flavor by its name. That never changes, so a flavor that someone has
// ruled out can't come back under another.
pub type FlavorName = Text
  where not it.is_blank() and it.char_count() <= 40, "Enter a name of up to 40 characters."

pub type Description = Text where it.char_count() <= 120, "Keep it to 120 characters."

pub type Shape = ring | filled | cruller
pub type Icing = bare | honey | vanilla | chocolate | pink | maple | lemon | berry | green
pub type Topping = plain | sprinkles | drizzle | sugar | nuts | flakes | jam

pub data Look { shape: Shape = :ring, icing: Icing = :honey, topping: Topping = :plain }

// A retired flavor can't be put on a menu, but stays on those that already have it.
pub data Flavor {
  key name: FlavorName,
  description: Description = "",
  look: Look = Look {},
  is_retired: Bool = false,
  contains: List<Allergen>? = none,  // none until staff label it
}

pub fn labels_of(flavors: [Flavor]) -> Labels {
  var labels: Labels = Map()
  for flavor in flavors {
    if flavor.contains is some(contains) { labels[flavor.name] = contains }
  }

  labels
}
