// A customer's own boxes.
import calls
import widgets/dialog
import ../../src/my_boxes { Canceled, OwnBox, Status }
import ../../src/orders
import ../../src/shop
import ./allergen_views { ClashWarning, Hold }
import ./box_views { BoxContents, BoxPicture }
import ./layout { Shell }
import ./wording

view MyBoxesScreen() at "/boxes" in Shell {
  live boxes = await Server.my_boxes.list()
  live details = await Server.shop.details()
  live past_canceled = @boxes.canceled.filter(box => box.is_past).reversed()

  <title>"My boxes"</title>
  <main class="flow">
    <header>
      <hgroup><h1>"My boxes"</h1><p class="shop-notice">{@details.notice}</p></hgroup>
      <a class="button primary" href="/">"See the menu"</a>
    </header>
    <CanceledList boxes={@boxes.canceled.filter(box => not box.is_past)}/>
    if @boxes.upcoming.is_empty() {
      <p class="empty">"You have no boxes coming. Pick a day from the menu to order one."</p>
    }
    <BoxList boxes={@boxes.upcoming}/>
    if not (@boxes.past.is_empty() and @past_canceled.is_empty()) {
      <section>
        <h2>"Earlier boxes"</h2>
        <CanceledList boxes={@past_canceled}/>
        <BoxList boxes={@boxes.past}/>
      </section>
    }
  </main>
}

view CanceledList(boxes: List<Canceled>) {
  for box in boxes key (box.day, box.number) {
    <p class="alert warning">
      "The shop canceled box {box.number} for {wording.day_name(box.day)}: {box.reason}"
    </p>
  }
}

view BoxList(boxes: List<OwnBox>) {
  <div class="own-boxes">
    for box in boxes key (box.day, box.number) { <BoxCard box={box}/> }
  </div>
}

view BoxCard(box: OwnBox) {
  <article class="card stack">
    <div class="row">
      <hgroup>
        <h2>{wording.day_name(box.day)}</h2>
        <p>"Box {box.number} · {box.form.wishes.size.label} for {box.form.name}"</p>
      </hgroup>
      <StatusBadge status={box.status}/>
    </div>
    if not box.hold.is_empty() {
      <Hold causes={box.hold}>
        if box.may_change {
          "Change the box to take that out."
        } else {
          "We won't pack it or hand it over as it is. Ask at the shop."
        }
      </Hold>
    }
    if not box.warning.is_empty() { <ClashWarning causes={box.warning}/> }
    <div class="inside">
      <BoxPicture wishes={box.form.wishes} surprises={box.surprises}/>
      <div class="stack">
        <BoxContents wishes={box.form.wishes} surprises={box.surprises}/>
        if not box.form.note.is_blank() { <p class="muted">"“{box.form.note}”"</p> }
      </div>
    </div>
    if not box.kept_out.is_empty() { <KeptOut flavors={box.kept_out}/> }
    if box.may_change { <Changes box={box}/> }
  </article>
}

view KeptOut(flavors: List<Text>) {
  live them = if flavors.size == 1 { "it" } else { "them" }

  <p class="alert kept-out">
    "Kept out: {flavors.join(", ")}. The shop added {@them} after you saved this box. "
    "Saving the box again lets {@them} in, unless you rule {@them} out."
  </p>
}

view StatusBadge(status: Status) {
  match status {
    :open => <span class="badge end">"Ordered"</span>
    :being_filled => <span class="badge warning end">"The baker is choosing"</span>
    :filled => <span class="badge primary end">"Flavors chosen"</span>
    :ready => <span class="badge success end">"Ready for pickup"</span>
    :on_hold => <span class="badge danger end">"On hold"</span>
    :collected => <span class="badge end">"Picked up"</span>
  }
}

view Changes(box: OwnBox) {
  live decision = calls.deciding_on(box.form)

  <div class="row">
    <small class="muted">"You can change it until {wording.deadline(box.cutoff)}."</small>
    <div class="row end">
      <button
        class="ghost"
        aria-label="Cancel box {box.number}"
        on.click={
          if await dialog.confirm(
            "Cancel box {box.number}?",
            detail: "Its must-haves go back on the menu.",
            accept: "Cancel the box",
            decline: "Keep it",
            is_destructive: true,
          ) {
            await Server.orders.withdraw(box.day, box.number, @decision.seen)
          }
        }
      >
        "Cancel"
      </button>
      <a class="button" href="/boxes/{box.day}/{box.number}" aria-label="Change box {box.number}">
        "Change"
      </a>
    </div>
  </div>
}
