// What the server saves, and the rules that it follows. Rows are held in memory, and each change is
// synced to a log on disk before the reply is sent.
import calls
import time
import server/members
import server/private_rows { Private }
import server/saved_state
import server/store
import ../share/allergens { Allergen, Labels }
import ../share/flavor { Description, Look }
import ../share/shop_text { Notice, ShopName }
import ../share/wishes { BoxName, Note, Wishes }
import ./bake { Bake }
import ./bake_rules
import ./roles { Role }

// A form shows the message that follows each `where`.
pub type UserName = Text
  where not it.is_blank() and it.char_count() <= 100, "Enter a name of up to 100 characters."

pub data Shop {
  name: ShopName = "Baker's Choice Dozen",
  notice: Notice = "Pay at the counter when you pick up.",
  time_zone: Text = "UTC",
}

pub data SavedFlavor {
  description: Description,
  look: Look,
  is_retired: Bool = false,
  contains: List<Allergen>? = none,  // none until staff label it
}

pub data BakeIndexes { cutoff: store.Due }

pub BakeIndexes is store.Indexes<time.Date, Bake> {
  fn add_keys(edit self, _day: time.Date, bake: Bake) {
    if bake.stage is :ordering { @cutoff.add(bake.cutoff) }
  }
}

// The personal side of an order. If staff cancel the order, this stays to tell its customer why.
pub data Ticket { name: BoxName, note: Note, canceled_because: Text? = none }

pub fn new_ticket(owner: Str, name: BoxName, note: Note) -> Private<Ticket> {
  claim result.owner == owner and not is_canceled(result)

  Private(owner, Ticket { name, note })
}

pub fn canceled_ticket(owner: Str, ticket: Ticket, reason: Str) -> Private<Ticket> {
  claim result.owner == owner and is_canceled(result)

  Private(owner, Ticket { ..ticket, canceled_because: reason })
}

pub data TicketIndexes { owner: store.Index<Text> }

pub TicketIndexes is store.Indexes<(time.Date, Int), Private<Ticket>> {
  fn add_keys(edit self, _key: (time.Date, Int), ticket: Private<Ticket>) {
    @owner.add(ticket.owner)
  }
}

pub type State {
  pub shop: Shop = Shop {},

  // By user id. Show these to others, and not email addresses.
  pub names: store.Table<Text, UserName> = store.Table(),
  pub flavors: store.Table<Text, SavedFlavor> = store.Table(),  // by name
  // by pickup day
  pub bakes: store.Table<time.Date, Bake, store.InMemory, BakeIndexes> = store.Table(),

  // By pickup day and box number.
  pub tickets: store.Table<(time.Date, Int), Private<Ticket>, store.InMemory, TicketIndexes> =
    store.Table(),

  // By user id. These are the ones that they last set, which their next order starts with.
  pub remembered_nevers: store.Table<Text, List<Text>> = store.Table(),
  pub remembered_avoids: store.Table<Text, List<Allergen>> = store.Table(),
}

pub State is store.Tables {
  remembered_nevers as "last_nevers"
  remembered_avoids as "last_avoids"
}

pub const database = saved_state.Database<State>.new()

// Users sign in with an email address that they've shown is theirs. Their session is in a cookie.
pub const store_options: saved_state.Options = saved_state.Options {
  members: members.Options {
    token_transport: :cookie,
    names: :confirmed_emails,
    // So that an admin who leaves can be removed by another. Any admin can then demote or disable
    // the rest, so say that in your README.
    top_role: Role.admin.rank(),
  },
}

pub State is saved_state.Stored {
  keeps_members = true
  keeps_jobs = true
  staff_role = Role.staff.rank()  // The lowest rank for an export that takes `Staff`.

  // This runs after every change, whichever mutation, job or sign-up made it. If a rule is broken,
  // nothing is saved.
  fn rules(before: State, after: State, edit tx: saved_state.Tx) {
    State { shop, names, flavors, bakes, tickets, remembered_nevers, remembered_avoids } = after
    is_staff = tx.role >= Role.staff.rank()

    only_own_name = names.all_changes(before.names, (member_id, _, _) => member_id == tx.user_id)
    tx.guard_rule("only staff can set someone else's name", only_own_name or is_staff)

    only_own_nevers =
      remembered_nevers.all_changes(before.remembered_nevers, (id, _, _) => id == tx.user_id)
    tx.guard_rule("nobody sets the nevers that another's order starts with", only_own_nevers)

    only_own_avoids =
      remembered_avoids.all_changes(before.remembered_avoids, (id, _, _) => id == tx.user_id)
    tx.guard_rule("nobody sets the allergens that another's order starts with", only_own_avoids)

    admins_keep_shop = shop == before.shop or tx.role >= Role.admin.rank()
    kept_admins_keep_shop =
      tx.keeps_rule("only an admin changes the shop's settings", admins_keep_shop)
    proved require kept_admins_keep_shop

    staff_keep_flavors =
      flavors.all_changes(before.flavors, (_, _, flavor) => { is_staff and flavor is not none })

    kept_staff_keep_flavors =
      tx.keeps_rule("only staff change flavors, and none is renamed or removed", staff_keep_flavors)
    proved require kept_staff_keep_flavors

    staff_run_days = is_staff or bakes.all_changes(before.bakes, (day, old_bake, new_bake) => {
      (some(was), some(bake)) = (old_bake, new_bake) else return false
      if tx.user_id.is_empty() { return bake_rules.is_fill_at_cutoff(was, bake, tx.now) }
      bake_rules.is_own_change(was, bake, tx.now, number => {
        (before.owner_of(day, number) else after.owner_of(day, number)) == tx.user_id
      })
    })

    tx.guard_rule("a customer changes only their own boxes, while orders are open", staff_run_days)

    confirmed_first = bakes.all_changes(before.bakes, (_, old_bake, new_bake) => {
      (some(was), some(bake)) = (old_bake, new_bake) else return true
      bake_rules.respects_confirmation(was, bake)
    })

    kept_confirmed_first =
      tx.keeps_rule("a box is packed once it's confirmed, and then doesn't change", confirmed_first)
    proved require kept_confirmed_first

    no_new_clash = bakes.all_changes(before.bakes, (_, was, new_bake) => {
      bake = new_bake else return true
      bake_rules.adds_no_clash(was, bake, after.labels())
    })

    kept_no_new_clash =
      tx.keeps_rule("no flavor is put in a box that it clashes with", no_new_clash)
    proved require kept_no_new_clash

    holds_stay = bakes.all_changes(before.bakes, (_, was, new_bake) => {
      bake = new_bake else return true
      bake_rules.packs_no_clash(was, bake, after.labels())
    })

    kept_holds_stay =
      tx.keeps_rule("no box is packed or handed over with a clash in it", holds_stay)
    proved require kept_holds_stay

    labels_move_nothing = flavors.all_changes(
      before.flavors,
      (_, was, now) => was?.contains == now?.contains,
    ) or bakes.all_changes(before.bakes, (_, was, bake) => was == bake)

    kept_labels_move_nothing = tx.keeps_rule("changing a label changes no day", labels_move_nothing)
    proved require kept_labels_move_nothing

    own_wishes = bakes.all_changes(before.bakes, (day, was, new_bake) => {
      bake = new_bake else return true
      bake_rules.new_wishes(was, bake).all(number => {
        was?.is_open(tx.now) == true and after.owner_of(day, number) == tx.user_id
      })
    })

    kept_own_wishes =
      tx.keeps_rule("only its customer says what a box asks for, before the cutoff", own_wishes)
    proved require kept_own_wishes

    own_tickets = tickets.all_new_values(before.tickets, it => it.owner, id => id == tx.user_id)
      and tickets.all_changes(before.tickets, (_, old_ticket, ticket) => {
        was = old_ticket else return true
        was.owner == tx.user_id or (is_staff and ticket?.owner == was.owner)
      })

    kept_own_tickets = tx.keeps_rule("a ticket stays with the customer who ordered", own_tickets)
    proved require kept_own_tickets

    no_box_is_dropped = bakes.all_changes(before.bakes, (day, was, bake) => {
      bake_rules.only_in(was, bake).all(number => match tickets.get((day, number)) {
        none => before.owner_of(day, number) == tx.user_id and was?.is_open(tx.now) == true
        some(ticket) =>
          is_staff and is_canceled(ticket) and was?.orders.get(number)?.progress != :collected
      })
    })

    tx.guard_rule(
      "a box only goes if its customer withdraws it, or staff say why",
      no_box_is_dropped,
    )

    reasons_stay = tickets.all_old_rows(before.tickets, ticket => not is_canceled(ticket))
    tx.guard_rule("the reason for a canceled box is never changed or removed", reasons_stay)

    // These proofs rest on the tickets and the boxes agreeing, which `invariants` tests at a start.
    if not tx.skips_proof {
      proved require if before.is_valid() { after.is_valid() }
      proved require if before.is_valid() and not tx.user_id.is_empty() { staff_run_days }
      proved require if before.is_valid() { no_box_is_dropped }
      proved require if before.is_valid() { reasons_stay }
    }
  }

  fn invariants(before: State, after: State, edit checks: saved_state.Checks) {
    State { bakes, tickets, .. } = after
    boxes_have_tickets = bakes.all_changes(before.bakes, (day, _, new_bake) => {
      bake = new_bake else return tickets.count_under(day) == 0
      bake.orders.all((number, _) => tickets.has((day, number)))
    })
      and tickets.all_changes(before.tickets, ((day, number), _, ticket) => {
        if ticket is none { bakes.get(day)?.orders.has(number) != true } else { bakes.has(day) }
      })

    checks.guard_rule("every box has a ticket, and every ticket has a day", boxes_have_tickets)

    tickets_agree = tickets.all_changes(before.tickets, ((day, number), _, new_ticket) => {
      ticket = new_ticket else return true
      bakes.get(day) is some(bake) and agrees(ticket, number, bake)
    })
      and bakes.all_changes(before.bakes, (day, _, new_bake) => {
        bake = new_bake else return true
        tickets.all().under(day).to_list().all(((key, ticket)) => agrees(ticket, key.1, bake))
      })

    checks.guard_rule("a ticket has a box unless it was canceled", tickets_agree)
  }
}

// A ticket's number has been used, so no later order gets it.
fn agrees(ticket: Private<Ticket>, number: Int, bake: Bake) -> Bool {
  number <= bake.last_number and bake.orders.has(number) != is_canceled(ticket)
}

// This is all that the rules can see of what's in a ticket.
fn is_canceled(stored: Private<Ticket>) -> Bool {
  stored.read(private_rows.read_as(stored.owner))?.canceled_because is not none
}

// Every box has a ticket that isn't canceled, and every other ticket is. "My boxes" relies on that.
pub spec fn State.is_valid(self) -> Bool {
  every day: time.Date {
    every number: Int {
      match @tickets.row((day, number)) {
        some(ticket) => @bakes.row(day) is some(bake) and agrees(ticket, number, bake)
        none => @bakes.row(day)?.orders.has(number) != true
      }
    }
  }
}

pub proof fn new_state_is_valid() { claim State {}.is_valid() }

pub fn State.bake(self, day: time.Date) -> Bake {
  @bakes.get(day) else fail calls.not_found("There's no menu for that day.")
}

pub fn State.labels(self) -> Labels {
  claim every flavor: Text { result.get(flavor) == @flavors.row(flavor)?.contains }

  var labels = Map<Text, List<Allergen>>()
  for flavor in @flavors.all().keys() {
    if @flavors.get(flavor)?.contains is some(contains) { labels[flavor] = contains }
  }

  labels
}

// Whether the shop has this flavor, and hasn't retired it.
pub fn State.is_unretired(self, flavor: Str) -> Bool { @flavors.get(flavor)?.is_retired == false }

pub fn State.unretired(self) -> List<Text> {
  @flavors.all().keys().filter(flavor => @is_unretired(flavor))
}

fn State.owner_of(self, day: time.Date, number: Int) -> Text? { @tickets.get((day, number))?.owner }

// Every rule on allergens rests on `clashes` and `labels`, so this says what they mean together.
pub proof fn clashes_go_by_saved_labels(db: State, wishes: Wishes, flavor: Text) {
  claim wishes.clashes(flavor, db.labels()) == any allergen in wishes.avoids {
    match db.flavors.row(flavor)?.contains {
      none => true
      some(contains) => contains.has(allergen)
    }
  }
}
