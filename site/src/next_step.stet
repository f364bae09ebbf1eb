// Tells staff where a day has got to, with the buttons that move it on.
import calls
import page
import widgets/dialog
import widgets/relative_time { RelativeTime }
import ../../share/day { Remedy }
import ../../src/kitchen { DayDetails, DaySummary }
import ../../src/review

pub view NextStep(details: DayDetails) {
  match details.summary.stage {
    :ordering => <Ordering summary={details.summary}/>
    :reviewing => <Reviewing
      summary={details.summary}
      fingerprint={details.fingerprint}
      remedy={details.remedy}
      may_resume={details.may_resume_orders}
    />
    :confirmed => <Confirmed summary={details.summary} fingerprint={details.fingerprint}/>
  }
}

view Ordering(summary: DaySummary) {
  live decision = calls.deciding_on(summary.cutoff)

  fn close_early() {
    detail = "Customers won't be able to order or change a box for this day."
    if await dialog.confirm("Close orders now?", detail: detail, accept: "Close and fill") {
      await Server.review.close_early(summary.day, @decision.seen, page.uuid())
    }
  }

  <div class="step row">
    <hgroup>
      <h2>"Taking orders"</h2>
      <p>"The open spaces will be filled " <RelativeTime at={summary.cutoff}/> "."</p>
    </hgroup>
    <button class="end" on.click={await close_early()}>"Close orders now"</button>
  </div>
}

view Reviewing(summary: DaySummary, fingerprint: Text, remedy: Remedy?, may_resume: Bool) {
  live decision = calls.deciding_on(fingerprint)
  live flagged = summary.flagged.with_noun("space", "spaces")

  fn resume() {
    detail = "This fill is dropped, and a new one is made at the cutoff."
    if await dialog.confirm("Take orders again?", detail: detail, accept: "Take orders") {
      await Server.review.resume_orders(summary.day, @decision.seen, page.uuid())
    }
  }

  fn refill() {
    if await dialog.confirm(
      "Fill the boxes again?",
      detail: "Any swaps will be undone.",
      accept: "Start over",
    ) {
      await Server.review.refill(summary.day, @decision.seen, page.uuid())
    }
  }

  fn confirm() {
    if summary.flagged > 0 {
      detail = "Those customers will see that their box is short."
      if not await dialog.confirm(
        "Leave {@flagged} empty?",
        detail: detail,
        accept: "Confirm anyway",
      ) {
        return
      }
    }

    await Server.review.confirm(summary.day, @decision.seen, page.uuid())
  }

  <div class="step row">
    <hgroup>
      <h2>"Check the fill before you pack"</h2>
      <p>
        if remedy is some(next) {
          if summary.flagged > 0 { "{@flagged} couldn't be filled. " }
          {advice(next)}
        } else {
          "Every box is full. Swap any surprise that you'd like to, and then confirm."
        }
      </p>
    </hgroup>
    <div class="row end">
      if may_resume {
        <button on.click={await resume()}>"Take orders again"</button>
      }
      <button on.click={await refill()}>"Fill again"</button>
      <button class="primary" disabled={remedy is some(:clear_clashes)} on.click={await confirm()}>
        "Confirm the fill"
      </button>
    </div>
  </div>
}

table advice(remedy: Remedy) -> Str {
  :clear_clashes => "This fill can't be confirmed while a surprise clashes with its box. Swap each one, or press Fill again."
  :fill_again    => "Press Fill again, since there are now doughnuts to spare that would help."
  :bake_more     => "Bake more of a flavor that those customers were offered, and that isn't a never or a clash for them, or confirm it as it is."
  :unpack        => "A packed box isn't topped up. To add to one, confirm, undo its packing and reopen."
}

view Confirmed(summary: DaySummary, fingerprint: Text) {
  live decision = calls.deciding_on(fingerprint)

  fn reopen() {
    detail = "Packing stops until it's confirmed again. Packed boxes keep what's in them."
    if await dialog.confirm("Reopen the fill?", detail: detail, accept: "Reopen") {
      await Server.review.reopen(summary.day, @decision.seen, page.uuid())
    }
  }

  <div class="step row screen-only">
    <hgroup>
      <h2>"The fill is confirmed"</h2>
      <p>
        "Pack each box from its list. If a batch goes wrong, reopen the fill to change the counts."
      </p>
    </hgroup>
    <button class="end" on.click={await reopen()}>"Reopen the fill"</button>
  </div>
}
