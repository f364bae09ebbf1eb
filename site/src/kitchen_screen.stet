// The staff's list of days.
import icons { Icon }
import extra/data_table { Query, column }
import ../../src/kitchen { DaySummary }
import ./layout { Shell }
import ./wording

view KitchenScreen(edit page: Int = 1, edit page_size: Int = 25) at "/kitchen" in Shell {
  live found = await Server.kitchen.calendar(Query { page: @page, page_size: @page_size })
  live columns = [
    column("day", "Pickup day", sortable: false),
    column("stage", "Status", sortable: false),
    column("cutoff", "Cutoff", sortable: false),
    column("boxes", "Boxes", sortable: false),
    column("spaces", "Doughnuts ordered", sortable: false),
  ]
  live table = data_table.table(
    @found.rows,
    row => "{row.day}",
    @columns,
    Query { page: @page, page_size: @page_size },
    server_total: @found.total,
    on.query: (@page, @page_size) = (value.page, value.page_size),
  )

  <title>"Kitchen"</title>
  <main class="flow">
    <header>
      <hgroup>
        <h1>"Kitchen"</h1><p>"Post a day, confirm its fill after the cutoff, and pack."</p>
      </hgroup>
      <a class="button primary" href="/kitchen/new"><Icon name={icons.plus}/>"Post a day"</a>
    </header>
    <data_table.Table
      table={@table}
      label="Days"
      empty="Nothing is posted yet. Post a day, and customers can start ordering."
    >
      view cell(row, field) {
        match field {
          "day" => <a class="row-link" href="/kitchen/{row.day}">{wording.day_name(row.day)}</a>
          "stage" => <DayStatus summary={row}/>
          "cutoff" => "{wording.deadline(row.cutoff)}"
          "boxes" => "{row.boxes}"
          else => "{row.spaces} of {row.doughnuts}"
        }
      }
    </data_table.Table>
    if @found.total > 10 { <data_table.Footer table={@table}/> }
  </main>
}

view DayStatus(summary: DaySummary) {
  <span class="row">
    match summary.stage {
      :ordering => <span class="badge success">"Taking orders"</span>
      :reviewing => <span class="badge warning">"Fill to confirm"</span>
      :confirmed if summary.packed < summary.boxes => <span class="badge primary">
        "{summary.boxes - summary.packed} to pack"
      </span>
      :confirmed if summary.collected < summary.boxes => <span class="badge primary">
        "{summary.boxes - summary.collected} to hand over"
      </span>
      :confirmed => <span class="badge">"Done"</span>
    }
    if summary.held > 0 { <span class="badge danger">"{summary.held} on hold"</span> }
    if summary.flagged > 0 {
      <span class="badge danger">"{summary.flagged} flagged"</span>
    }
  </span>
}
