// Plays drawn days from the first order to the last pickup, beside the model in plain_day.tests.
import ./bake { Bake }
import ./plain_day { PlainBox, PlainDay, Step, drawn_counts, flavor_names }

type StepCount = Int where 20 <= it <= 80

fn take_step(edit bake: Bake, edit now: Moment, step: Step) {
  match step {
    :place(wishes) => _ = bake.place(wishes, now)
    :change(number, wishes) => bake.change(number, wishes, now)
    :withdraw(number) => bake.withdraw(number, now)
    :set_counts(counts) => bake.set_counts(counts)
    :close_early => bake.close()
    :pass_cutoff => {
      now = bake.cutoff
      bake.close()
    }
    :postpone => bake.set_cutoff(bake.cutoff + 1m, now)
    :resume_orders => bake.set_cutoff(bake.cutoff, now)
    :refill => bake.refill()
    :swap(number, given, taken) => bake.swap(number, given, taken)
    :confirm => bake.confirm()
    :reopen => bake.reopen()
    :set_progress(number, progress) => bake.set_progress(number, progress)
    :cancel(number) => bake.cancel(number)
  }
}

fn boxes_in(bake: Bake) -> List<PlainBox> {
  boxes = bake.orders.map((number, order) => PlainBox {
    number,
    wishes: order.wishes,
    surprises: order.surprises.sorted(),
    progress: order.progress,
  })

  boxes.sorted_by(box => box.number)
}

test "a day agrees with the plain one after every step" (step_count: StepCount) {
  set_time_limit(2m)
  var plain = PlainDay { counts: drawn_counts() }, now = Moment.epoch()
  var bake = Bake(now + 1h, plain.counts)
  for _ in 0..step_count {
    step = plain.drawn_step()
    var is_accepted = true
    take_step(edit bake, edit now, step) catch _ { is_accepted = false }
    next = plain.after(step, boxes_in(bake))
    expect is_accepted == (next is not none)

    if next is some(day) { plain = day }
    expect (bake.stage, bake.counts, boxes_in(bake)) == (plain.stage, plain.counts, plain.boxes)
    expect flavor_names.map(it => bake.spare(it)) == flavor_names.map(it => plain.spare(it))
    if bake.stage is not :ordering {
      expect plain.boxes.map(box => bake.order(box.number).empty_spaces()) == plain.flags()
      expect bake.empty_spaces() == plain.flags().sum()
    }
  }
}
