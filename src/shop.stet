// The shop's name, its notice to customers, and the time zone that its days and cutoffs are in.
import calls { Edit }
import tzdata
import server/backend { Staff, User }
import ../share/shop_text { Notice, ShopName }
import ./roles
import ./shop_clock
import ./state { Shop, State }

pub data ShopDetails { name: ShopName, notice: Notice, time_zone: Text }

fn details_of(shop: Shop) -> ShopDetails {
  ShopDetails { name: shop.name, notice: shop.notice, time_zone: shop.time_zone }
}

export query details(_: User?, db: State) -> ShopDetails by anyone { details_of(db.shop) }
export query time_zones(_: Staff) -> List<Text> { tzdata.names() }

export mutation update(staff: Staff, edit db: State, change: Edit<ShopDetails>) -> ShopDetails {
  roles.check_at_least(staff.role, :admin)
  ShopDetails { name, notice, time_zone } = change.over(details_of(db.shop))
  if not tzdata.names().has(time_zone) { fail calls.invalid("Choose a time zone from the list.") }

  db.shop = Shop { name, notice, time_zone }
  for row in db.bakes.all() {
    (day, bake) = (row.key(), row.value())
    if bake.stage is :ordering and not shop_clock.closes_in_time(db.shop, day, bake.cutoff) {
      fail calls.invalid(
        "In that time zone, orders for {day} would close after that day. Move its cutoff first."
      )
    }
  }

  details_of(db.shop)
}
