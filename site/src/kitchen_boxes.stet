// A day's boxes, to review and then to pack from.
import icons { Icon }
import text_search
import time { Date }
import ../../share/day { Stage }
import ../../share/kitchen_box { KitchenBox }
import ../../share/wishes { Progress }
import ../../src/kitchen { DayDetails, Tray }
import ./allergen_views { Hold }
import ./box_actions { BoxActions }
import ./box_dialogs { CancelButton }
import ./box_views { BoxContents, BoxPicture }

table Filter   | label: Str {
  everything   | "All"
  flagged      | "Flagged"
  held         | "On hold"
  to_pack      | "To pack"
  to_hand_over | "To hand over"
}

fn Filter.passes(self, box: KitchenBox) -> Bool {
  match self {
    :everything => true
    :flagged => box.flagged > 0
    :held => not box.hold.is_empty()
    :to_pack => box.progress is :waiting
    :to_hand_over => box.progress is :packed
  }
}

fn is_found(box: KitchenBox, search: Str) -> Bool {
  search == "{box.number}" or text_search.contains("{box.name} {box.ordered_by}", search)
}

pub view KitchenBoxes(details: DayDetails) {
  var search = ""
  var chosen = Filter.everything
  live stage = details.summary.stage
  live filter = if @stage is :confirmed { @chosen } else { Filter.everything }

  // Held and then flagged boxes come first while there's still something to be done about them.
  live shown = details.boxes
    .filter(box => @filter.passes(box) and is_found(box, @search.trim()))
    .sorted_by(
      box => (
        @stage is :confirmed or box.hold.is_empty(),
        @stage is not :reviewing or box.flagged == 0,
      )
    )

  <div class="stack">
    <div class="row screen-only">
      <input
        type="search"
        aria-label="Find a box"
        placeholder="Name or number"
        value={edit @search}
      />
      if @stage is :confirmed { <PackingTools chosen={edit @chosen}/> }
    </div>
    if details.boxes.is_empty() {
      <p class="empty">"There are no boxes for this day."</p>
    } else if @shown.is_empty() {
      <p class="empty">"No boxes match."</p>
    }
    <div class="kitchen-boxes">
      for box in @shown {
        <BoxCard
          day={details.summary.day}
          stage={@stage}
          box={box}
          trays={details.trays}
          day_has_flags={details.summary.flagged > 0}
        />
      }
    </div>
  </div>
}

view PackingTools(edit chosen: Filter) {
  <div class="segmented" role="group" aria-label="Which boxes">
    for filter in Filter.all {
      <button aria-pressed={filter == @chosen} on.click={@chosen = filter}>{filter.label}</button>
    }
  </div>
  <button class="end wide-only" on.click={Window.print()}>
    <Icon name={icons.printer}/>"Print these lists"
  </button>
}

view BoxCard(day: Date, stage: Stage, box: KitchenBox, trays: List<Tray>, day_has_flags: Bool) {
  live surprises = if stage is :ordering { none } else { some(box.surprises) }

  <article
    class="card is-{box.progress.name}"
    class.is-short={box.flagged > 0}
    class.is-held={not box.hold.is_empty()}
    id="box-{box.number}"
  >
    <div class="heading">
      <span class="box-number">"{box.number}"</span>
      <hgroup>
        <h3>{box.name}</h3>
        <p>
          {box.wishes.size.label} if box.ordered_by != box.name { ", ordered by {box.ordered_by}" }
        </p>
      </hgroup>
      if box.progress is not :collected {
        <CancelButton day={day} box={box} may_refill={stage is :reviewing and day_has_flags}/>
      }
    </div>
    if not box.hold.is_empty() {
      <Hold causes={box.hold}>{what_would_clear(box, stage)}</Hold>
    }
    if not box.note.is_blank() { <p class="note">"“{box.note}”"</p> }
    if stage is not :confirmed {
      <div class="picture"><BoxPicture wishes={box.wishes} surprises={@surprises}/></div>
    }
    <BoxContents wishes={box.wishes} surprises={@surprises}/>
    if not box.kept_out.is_empty() {
      <p class="kept-out">
        <b>"Kept out: "</b>"{box.kept_out.join(", ")}, which this customer wasn't offered"
      </p>
    }
    <div class="row actions screen-only">
      <BoxActions day={day} stage={stage} box={box} trays={trays}/>
    </div>
  </article>
}

fn what_would_clear(box: KitchenBox, stage: Stage) -> Text {
  if not box.hold.any(clash => box.wishes.must_haves.has(clash.flavor)) {
    return surprise_advice(stage, box.progress)
  }

  if stage is :ordering {
    return "A must-have clashes. The customer can change the box until the cutoff. After that, cancel it."
  }

  "A must-have clashes and orders have closed, so cancel this box."
}

table surprise_advice(stage: Stage, progress: Progress) -> Str {
  :confirmed | :waiting => "Reopen the fill, and then swap what clashes or fill again."
  :confirmed | _        => "Undo its packing, reopen the fill, and then swap what clashes or fill again."
  _          | :waiting => "Swap what clashes, or fill again."
  _          | _        => "Confirm the fill, undo this box's packing, reopen, and then swap what clashes or fill again."
}
