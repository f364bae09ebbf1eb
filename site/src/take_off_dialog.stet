// Taking dropped or sold doughnuts off a flavor's count.
import page
import time { Date }
import widgets/dialog
import widgets/toasts
import ../../share/day { Gone }
import ../../src/days
import ../../src/kitchen { Tray }
import ./layout { Field }

// This stays open if the flavor leaves the menu meanwhile, so that a refusal is still seen.
pub view TakeOffDialog(day: Date, flavor: Text, trays: List<Tray>, on.close) {
  var opening = page.uuid()
  live tray = trays.first_where(it => it.flavor == flavor)

  fn take_off(gone: Gone) {
    await Server.days.take_off(day, flavor, gone, @opening)
    toasts.show("Took off {gone} {flavor}.", kind: :success)
    on.close()
  }

  <dialog.Dialog aria-label="Take doughnuts off" on.close={on.close()}>
    <form key={(day, flavor)} on.submit={await take_off(form)}>
      <h2>"Take {flavor} off the count"</h2>
      <p>
        "{@tray?.baking else 0} baking, with {@tray?.spare else 0} spare. "
        "Only spares can be taken off, so no box changes."
      </p>
      <Field label="How many have gone?" name="gone" inputmode="numeric" required autofocus/>
      <footer>
        <button type="button" on.click={on.close()}>"Cancel"</button>
        <button class="primary">"Take them off"</button>
      </footer>
    </form>
  </dialog.Dialog>
}
