// Draws a doughnut from above. Its colors are in doughnut.css.
import ../../share/flavor { Look, Topping }
import ../../src/flavors

// All of these on a screen share one request for the flavors.
pub view FlavorPicture(name: Str) {
  live all_flavors = Server.flavors.list()
  live look = @all_flavors?.first_where(flavor => flavor.name == name)?.look

  <Doughnut look={@look else Look { icing: :bare }}/>
}

pub view Doughnut(look: Look) {
  <svg
    class="doughnut shape-{look.shape.name} icing-{look.icing.name} topping-{look.topping.name}"
    viewBox="0 0 100 100"
    aria-hidden="true"
  >
    <circle class="crust" cx="50" cy="51.5" r="30"/>
    <circle class="dough" cx="50" cy="50" r="30"/>
    if look.shape is :cruller {
      <circle class="lobes" cx="50" cy="50" r="36" pathLength="100"/>
    }
    if look.icing is not :bare {
      <circle class="icing" cx="50" cy="50" r="28"/>
      <circle class="drips" cx="50" cy="50" r="33" pathLength="100"/>
    }
    if look.shape is :cruller {
      for turn in 0..10 {
        <path class="ridge" d="M50 34 Q49 17 62 9" transform="rotate({turn * 36} 50 50)"/>
      }
    }
    <path class="shine" d="M21 40 A31 31 0 0 1 38 21"/>
    <Toppings topping={look.topping}/>
  </svg>
}

view Toppings(topping: Topping) {
  match topping {
    :plain => {}
    :jam => <path class="jam" d="M62 66 q5 -9 13 -4 q7 5 2 13 q-6 7 -13 2 q-6 -4 -2 -11z"/>
    :drizzle => <path
      class="drizzle"
      d="M22 34 q-3 16 0 32 M32 21 q-5 29 0 58 M44 15 l-1 15 M56 15 l1 15 M43 70 l1 15 M57 70 l-1 15 M68 21 q5 29 0 58 M78 34 q3 16 0 32"
      transform="rotate(35 50 50)"
    />
    :sprinkles | :sugar | :nuts | :flakes => {
      for turn in 0..5 {
        <path
          class="bits bits-{turn}"
          d="M47 16 l5 2 M69 38 l3 -4 M77 63 l4 3 M46 74 l-1 5 M22 65 l-5 -1"
          transform="rotate({turn * 72} 50 50)"
        />
      }
    }
  }
}
