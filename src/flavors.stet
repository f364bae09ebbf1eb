// The shop's list of flavors, which anyone may read and staff keep.
import server/backend { User }
import ../share/flavor { Flavor }
import ./state { SavedFlavor, State }

export query list(_: User?, db: State) -> List<Flavor> by anyone {
  db.flavors.all().map(row => shown(row.key(), row.value()))
}

fn shown(name: Str, saved: SavedFlavor) -> Flavor {
  Flavor { name, description: saved.description, look: saved.look, is_retired: saved.is_retired }
}
