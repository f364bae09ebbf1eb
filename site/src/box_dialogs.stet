// What staff can change about one box.
import calls
import time { Date }
import widgets/dialog
import ../../src/kitchen { KitchenBox, Tray }
import ../../src/review

pub view SwapDialog(day: Date, box: KitchenBox, trays: List<Tray>, on.close) {
  live decision = calls.deciding_on(box.surprises)
  live choices = trays
    .filter(tray => tray.spare > 0 and not box.wishes.nevers.has(tray.flavor))
    .sorted_by(tray => -tray.spare)

  <dialog.Dialog aria-label="Swap a surprise" on.close={on.close()}>
    <form
      on.submit={
        await Server.review.swap(day, box.number, @decision.seen, form)
        on.close()
      }
    >
      <h2>"Swap a surprise in box {box.number}"</h2>
      <label>
        "Take out"
        <select name="given">
          for flavor in Set.of(box.surprises) { <option value={flavor}>{flavor}</option> }
        </select>
      </label>
      <label>
        "Put in"
        <select name="taken">
          for tray in @choices key tray.flavor {
            <option value={tray.flavor}>"{tray.flavor} ({tray.spare} spare)"</option>
          }
        </select>
      </label>
      if @choices.is_empty() {
        <p class="alert warning">"There's nothing to spare that this customer accepts."</p>
      }
      <footer>
        <button type="button" on.click={on.close()}>"Cancel"</button>
        <button class="primary" disabled={@choices.is_empty()}>"Swap"</button>
      </footer>
    </form>
  </dialog.Dialog>
}
