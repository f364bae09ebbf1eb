// What anyone may see of a day. It says nothing of anyone's box, or of the fill.
import time { Date }
import server/backend { Now, User }
import ../share/flavor { Flavor }
import ./bake { max_boxes }
import ./flavors
import ./shop_clock
import ./state { State }

// `left` is how many haven't been reserved as must-haves.
pub data MenuItem { flavor: Flavor, left: Int }

pub data Menu {
  key day: Date,
  cutoff: Moment,
  is_open: Bool,
  room: Int,  // how many more spaces can be ordered
  items: List<MenuItem>,
}

// Gives the days that are taking orders, from the soonest.
export query upcoming(_: User?, db: State, now: Now) -> List<Menu> by anyone {
  days = db.bakes.all().from(shop_clock.today(db.shop, now)).keys()
  days.map(day => menu_of(db, day, now)).filter(menu => menu.is_open)
}

export query for_day(_: User?, db: State, now: Now, day: Date) -> Menu by anyone {
  menu_of(db, day, now)
}

fn menu_of(db: State, day: Date, now: Moment) -> Menu {
  bake = db.bake(day)
  Menu {
    day,
    cutoff: bake.cutoff,
    is_open: bake.is_open(now),
    room: if bake.orders.size < max_boxes { max(0, bake.room()) } else { 0 },
    items: flavors.all_flavors(db).filter_map(flavor => {
      count = try bake.counts.get(flavor.name)
      some(MenuItem { flavor, left: count - bake.reserved(flavor.name) })
    }),
  }
}
