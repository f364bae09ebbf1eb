// What staff see of each day.
import fields
import time { Date }
import extra/data_table { Query, ServerPage }
import server/backend { Staff }
import ../share/day { Stage }
import ./bake { Bake }
import ./state { State }

// `packed` includes the boxes that have been collected since.
pub data DaySummary {
  day: Date,
  cutoff: Moment,
  stage: Stage,
  doughnuts: Int,
  boxes: Int,
  spaces: Int,
  flagged: Int,
  packed: Int,
  collected: Int,
}

pub DaySummary is fields.Fields

// Gives the latest days first.
export query calendar(_: Staff, db: State, query: Query) -> ServerPage<DaySummary> {
  page = query.page_of(db.bakes.all().reversed().keys())
  ServerPage {
    rows: page.rows.map(day => summarize(day, db.bake(day))),
    total: page.total,
    query: page.query,
  }
}

fn summarize(day: Date, bake: Bake) -> DaySummary {
  DaySummary {
    day,
    cutoff: bake.cutoff,
    stage: bake.stage,
    doughnuts: bake.total_doughnuts(),
    boxes: bake.orders.size,
    spaces: bake.total_spaces(),
    flagged: if bake.stage is :ordering { 0 } else { bake.empty_spaces() },
    packed: bake.orders.count((_, order) => order.progress is not :waiting),
    collected: bake.orders.count((_, order) => order.progress is :collected),
  }
}
