// Showing a flavor's label, and ticking allergens.
import ../../share/allergens { Allergen, Clash, clashes, listed }
import ../../share/flavor { Flavor }

pub view FlavorLabel(contains: List<Allergen>?) {
  <small class="flavor-label" class.warning={contains is none}>
    match contains {
      none => "Not labeled for allergens"
      some(allergens) if allergens.is_empty() => "None of the seven allergens"
      some(allergens) => "Contains {listed(allergens)}"
    }
  </small>
}

pub view ClashBadge(flavor: Flavor, avoids: List<Allergen>) {
  if clashes(flavor.contains, avoids) {
    <span class="badge danger clash">
      "Clashes: {listed(Clash(flavor.name, flavor.contains, avoids).allergens)}"
    </span>
  }
}

// `children` go after the seven boxes.
pub view AllergenBoxes(
  ticked: List<Allergen>,
  on.tick: (Allergen, Bool),
  children: view() = view() {},
) {
  <div class="row allergens">
    for allergen in Allergen.all {
      <label>
        <input
          type="checkbox"
          checked={ticked.has(allergen)}
          on.change={on.tick((allergen, checked))}
        />
        {allergen.label}
      </label>
    }
    children()
  </div>
}

// `children` say what would clear it.
pub view Hold(causes: List<Clash>, children: view()) {
  <div class="alert danger hold">
    <div>
      for clash in causes { <p class="cause"><b>"On hold: "</b>"{clash.cause()}."</p> }
      <p class="remedy">children()</p>
    </div>
  </div>
}

// For a box that has been handed over, and so can't be held.
pub view ClashWarning(causes: List<Clash>) {
  <div class="alert danger clash-warning" role="alert">
    <div>
      for clash in causes {
        <p class="cause"><b>"Allergen warning: "</b>"{clash.cause()}."</p>
      }
      <p class="remedy">
        "We changed a label after this box was picked up. Check before you eat or share it."
      </p>
    </div>
  </div>
}
