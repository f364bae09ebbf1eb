// The buttons on a box in the kitchen.
import calls
import icons { Icon }
import time { Date }
import ../../share/day { Stage }
import ../../share/kitchen_box { KitchenBox }
import ../../share/wishes { Progress }
import ../../src/kitchen { Tray }
import ../../src/packing
import ./box_dialogs { SwapDialog }

pub view BoxActions(day: Date, stage: Stage, box: KitchenBox, trays: List<Tray>) {
  live decision = calls.deciding_on(box.for_packing())
  live is_held = not box.hold.is_empty()
  var is_swapping = false

  fn mark(progress: Progress) {
    await Server.packing.set_progress(day, @decision.seen, progress)
  }

  match box.progress {
    :waiting => {
      if stage is :confirmed {
        <button
          aria-label="Mark box {box.number} packed"
          disabled={@is_held}
          on.click={await mark(:packed)}
        >
          <Icon name={icons.package_check}/>"Mark packed"
        </button>
      } else if stage is :reviewing and not box.surprises.is_empty() {
        <button aria-label="Swap in box {box.number}" on.click={@is_swapping = true}>
          "Swap a surprise"
        </button>
      }
    }
    :packed => {
      <span class="status success">"Packed"</span>
      <button
        class="end"
        aria-label="Hand over box {box.number}"
        disabled={@is_held}
        on.click={await mark(:collected)}
      >
        "Hand over"
      </button>
      if stage is :confirmed {
        <button
          class="ghost"
          aria-label="Undo packing box {box.number}"
          on.click={await mark(:waiting)}
        >
          "Undo"
        </button>
      }
    }
    :collected => {
      <span class="status">"Picked up"</span>
      <button
        class="ghost end"
        aria-label="Undo pickup of box {box.number}"
        on.click={await mark(:packed)}
      >
        "Undo"
      </button>
    }
  }
  if @is_swapping {
    <SwapDialog day={day} box={box} trays={trays} on.close={@is_swapping = false}/>
  }
}
