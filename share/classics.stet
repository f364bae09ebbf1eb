// Flavors that a new shop can start with.
import ./flavor { Flavor, Icing, Look, Shape, Topping }

pub const classics: List<Flavor> = [
  classic("Honey Glazed", "The one we open the doors for.", :ring, :honey, :plain),
  classic("Chocolate Frosted", "Dark chocolate on a raised ring.", :ring, :chocolate, :plain),
  classic(
    "Strawberry Sprinkle",
    "Pink icing and a fistful of sprinkles.",
    :ring,
    :pink,
    :sprinkles,
  ),
  classic("Boston Cream", "Vanilla custard under chocolate.", :filled, :chocolate, :drizzle),
  classic("Raspberry Jam", "Rolled in sugar, and full to the edge.", :filled, :bare, :jam),
  classic("Maple Pecan", "Maple icing and toasted pecans.", :ring, :maple, :nuts),
  classic("Lemon Drizzle", "Sharp, sweet and sunny.", :ring, :lemon, :drizzle),
  classic("Blueberry Cake", "A dense crumb with a berry glaze.", :ring, :berry, :sugar),
  classic("Toasted Coconut", "Vanilla icing and golden flakes.", :ring, :vanilla, :flakes),
  classic("Pistachio", "Pistachio icing and chopped nuts.", :ring, :green, :nuts),
  classic("Cinnamon Sugar", "Tossed while it's still warm.", :ring, :bare, :sugar),
  classic("French Cruller", "Light, eggy and barely glazed.", :cruller, :honey, :plain),
]

fn classic(name: Str, description: Str, shape: Shape, icing: Icing, topping: Topping) -> Flavor {
  Flavor { name, description, look: Look { shape, icing, topping } }
}
