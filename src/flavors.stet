// The shop's list of flavors, which anyone may read and staff keep.
import calls { Edit }
import unicode
import server/backend { Staff, User }
import ../share/allergens { Allergen, Correction, in_order }
import ../share/classics { classics }
import ../share/flavor { Flavor, FlavorName }
import ../share/opening { Opening }
import ./state { SavedFlavor, State }

export query list(_: User?, db: State) -> List<Flavor> by anyone { all_flavors(db) }

export query to_manage(_: Staff, db: State) -> List<Flavor> {
  all_flavors(db).sorted_by(flavor => flavor.is_retired)
}

export mutation add(_: Staff, edit db: State, flavor: Flavor, _opening: Opening = "") {
  name = FlavorName.of(Text(unicode.trim(flavor.name))) else fail calls.invalid("Enter a name.")
  if name_like(db, name) is some(taken) { fail calls.invalid("The shop already has {taken}.") }
  db.flavors.insert(name, to_save(flavor))
}

export mutation add_classics(_: Staff, edit db: State) {
  for flavor in classics {
    if name_like(db, flavor.name) is none { db.flavors.insert(flavor.name, to_save(flavor)) }
  }
}

// The flavor keeps its name, whatever the form sends.
//
// Change a label by `correction`, since a form would make its editor choose between two whole
// labels. The label is still in `change`, for two reasons. It stops a save once if a colleague has
// corrected the label unseen. And a page that was loaded before there were corrections edits it
// there, so ignoring that would drop an allergen and still say that the flavor was saved.
export mutation update(
  _: Staff,
  edit db: State,
  name: Text,
  change: Edit<Flavor>,
  correction: Correction = Correction {},
  _opening: Opening = "",
) -> Flavor {
  // An allergen only leaves the label if the caller was shown it there, and took it off.
  claim if succeeds and (old db).flavors.row(name) is some(was) {
    every allergen: Allergen {
      was.contains?.has(allergen) != true
        or db.flavors.row(name)?.contains?.has(allergen) == true
        or correction.removed.has(allergen)
        or change.over(shown(name, was)).contains?.has(allergen) != true
    }
  }

  claim if succeeds {
    every allergen in correction.added { db.flavors.row(name)?.contains?.has(allergen) == true }
  }

  saved = db.flavors.get(name) else fail calls.not_found("The shop has no such flavor.")
  typed = change.over(shown(name, saved))
  edited = to_save(Flavor { ..typed, contains: correction.applied_to(typed.contains) })
  db.flavors.put(name, edited)
  shown(name, edited)
}

// With two spellings of one flavor, a customer could rule out one and be given the other.
fn name_like(db: State, name: Str) -> Text? {
  db.flavors.all().keys().first_where(other => reading_of(other) == reading_of(name))
}

// Leaves out what two people might type differently for the same name.
fn reading_of(name: Str) -> Text {
  unicode.name_key(unicode.split_where(name, is_silent).join(""))
}

fn is_silent(mark: Char) -> Bool {
  mark.is_space()
    or unicode.is_default_ignorable(mark)
    or unicode.category(mark) is :control | :dash_punctuation
    or "'‘’ʼ`´\"“”".contains("{mark}")
}

pub fn all_flavors(db: State) -> List<Flavor> {
  db.flavors.all().map(row => shown(row.key(), row.value()))
}

fn shown(name: Str, saved: SavedFlavor) -> Flavor {
  SavedFlavor { description, look, is_retired, contains } = saved
  Flavor { name, description, look, is_retired, contains }
}

fn to_save(flavor: Flavor) -> SavedFlavor {
  Flavor { description, look, is_retired, contains, .. } = flavor
  SavedFlavor { description, look, is_retired, contains: contains.map(it => in_order(it)) }
}
