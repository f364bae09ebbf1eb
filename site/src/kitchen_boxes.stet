// A day's boxes, to review and then to pack from.
import time { Date }
import ../../share/day { Stage }
import ../../src/kitchen { DayDetails, KitchenBox, Tray }
import ./box_dialogs { SwapDialog }
import ./box_views { BoxContents, BoxPicture }

pub view KitchenBoxes(details: DayDetails) {
  live stage = details.summary.stage

  // Flagged boxes come first while there's still something to be done about them.
  live shown = details.boxes.sorted_by(box => @stage is not :reviewing or box.flagged == 0)

  <div class="stack">
    if details.boxes.is_empty() { <p class="empty">"There are no boxes for this day."</p> }
    <div class="kitchen-boxes">
      for box in @shown {
        <BoxCard day={details.summary.day} stage={@stage} box={box} trays={details.trays}/>
      }
    </div>
  </div>
}

view BoxCard(day: Date, stage: Stage, box: KitchenBox, trays: List<Tray>) {
  live surprises = if stage is :ordering { none } else { some(box.surprises) }
  var is_swapping = false

  <article class="card" class.is-short={box.flagged > 0} id="box-{box.number}">
    <div class="heading">
      <span class="box-number">"{box.number}"</span>
      <hgroup>
        <h3>{box.name}</h3>
        <p>
          {box.wishes.size.label} if box.ordered_by != box.name { ", ordered by {box.ordered_by}" }
        </p>
      </hgroup>
    </div>
    if not box.note.is_blank() { <p class="note">"“{box.note}”"</p> }
    if stage is not :confirmed {
      <div class="picture"><BoxPicture wishes={box.wishes} surprises={@surprises}/></div>
    }
    <BoxContents wishes={box.wishes} surprises={@surprises}/>
    <div class="row actions screen-only">
      if stage is :reviewing and box.progress is :waiting and not box.surprises.is_empty() {
        <button aria-label="Swap in box {box.number}" on.click={@is_swapping = true}>
          "Swap a surprise"
        </button>
      }
    </div>
    if @is_swapping {
      <SwapDialog day={day} box={box} trays={trays} on.close={@is_swapping = false}/>
    }
  </article>
}
