// Tells staff which boxes a flavor clashes in, once they've saved its label.
import extra/data_table { column }
import widgets/dialog
import ../../src/kitchen { ClashingBox }
import ./wording

pub view ClashingBoxes(flavor: Str, boxes: List<ClashingBox>, on.close) {
  live handed_over = boxes.count(box => box.is_handed_over)
  live columns = [
    column("day", "Pickup day"), column("number", "Box"), column("name", "Name"),
    column("is_handed_over", "Status"),
  ]
  live table = data_table.table(boxes, box => "{box.day} {box.number}", @columns)

  <dialog.AlertDialog class="clashing-boxes" aria-label="Boxes that clash" on.close={on.close()}>
    <div class="stack">
      <h2>"{flavor} clashes in {boxes.size.with_noun("box", "boxes")}"</h2>
      <p>"The label is saved, and nothing in any box has been moved."</p>
      if @handed_over > 0 {
        <p class="alert danger">
          "{@handed_over.with_noun("box has", "boxes have")} been handed over. "
          if @handed_over == 1 {
            "Its customer needs a call."
          } else {
            "Their customers need a call."
          }
        </p>
      }
      <data_table.Table table={@table} label="Boxes that clash">
        view cell(box, field) {
          match field {
            "day" => "{wording.day_name(box.day)}"
            "is_handed_over" if box.is_handed_over => <span class="badge danger">
              "Handed over"
            </span>
            "is_handed_over" => "On hold"
            else => "{@table.cell_text(box, field)}"
          }
        }
      </data_table.Table>
      if boxes.size > 25 { <data_table.Footer table={@table}/> }
      <div class="row"><button class="primary end" on.click={on.close()}>"Done"</button></div>
    </div>
  </dialog.AlertDialog>
}
