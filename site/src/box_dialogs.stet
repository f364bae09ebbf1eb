// What staff can change about one box.
import calls
import icons { Icon }
import page
import time { Date }
import widgets/dialog
import ../../share/allergens { clashes }
import ../../share/kitchen_box { KitchenBox }
import ../../src/kitchen { Tray }
import ../../src/packing
import ../../src/review
import ./layout { Field }

pub view SwapDialog(day: Date, box: KitchenBox, trays: List<Tray>, on.close) {
  var opening = page.uuid()
  live decision = calls.deciding_on(box.surprises)
  live choices = trays
    .filter(tray => tray.spare > 0 and not box.wishes.nevers.has(tray.flavor))
    .filter(tray => not box.kept_out.has(tray.flavor))
    .filter(tray => not clashes(tray.contains, box.wishes.avoids))
    .sorted_by(tray => -tray.spare)

  fn swap(given: Text, taken: Text) {
    await Server.review.swap(day, box.number, @decision.seen, given, taken, @opening)
    on.close()
  }

  <dialog.Dialog aria-label="Swap a surprise" on.close={on.close()}>
    <form on.submit={await swap(form)}>
      <h2>"Swap a surprise in box {box.number}"</h2>
      <label>
        "Take out"
        <select name="given">
          for flavor in Set.of(box.surprises) { <option value={flavor}>{flavor}</option> }
        </select>
      </label>
      <label>
        "Put in"
        <select name="taken">
          for tray in @choices key tray.flavor {
            <option value={tray.flavor}>"{tray.flavor} ({tray.spare} spare)"</option>
          }
        </select>
      </label>
      if @choices.is_empty() {
        <p class="alert warning">"There's nothing to spare that this customer accepts."</p>
      }
      <footer>
        <button type="button" on.click={on.close()}>"Cancel"</button>
        <button class="primary" disabled={@choices.is_empty()}>"Swap"</button>
      </footer>
    </form>
  </dialog.Dialog>
}

pub view CancelButton(day: Date, box: KitchenBox, may_refill: Bool) {
  live decision = calls.deciding_on(box)
  var is_asking = false

  <button
    class="icon ghost screen-only"
    aria-label="Cancel box {box.number}"
    title="Cancel this box"
    on.click={@is_asking = true}
  >
    <Icon name={icons.trash}/>
  </button>
  if @is_asking {
    <dialog.Dialog aria-label="Cancel a box" on.close={@is_asking = false}>
      <form on.submit={await Server.packing.cancel(day, @decision.seen, form)}>
        <h2>"Cancel box {box.number} for {box.name}?"</h2>
        if may_refill {
          <p class="alert warning">
            "Some spaces are flagged, so this may fill the unpacked boxes afresh. Any swaps in them would be lost."
          </p>
        }
        <Field label="What to tell the customer" name="reason" required autofocus/>
        <footer>
          <button type="button" on.click={@is_asking = false}>"Keep it"</button>
          <button class="danger">"Cancel the box"</button>
        </footer>
      </form>
    </dialog.Dialog>
  }
}
