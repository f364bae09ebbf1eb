# Baker's Choice Dozen

Doughnut preorders for one shop. Staff post how many of each flavor they'll make. Customers order a box, name their must-haves, their nevers and any allergens to avoid, and leave the rest to the baker. At the cutoff the app fills the open spaces and flags any that it can't. Staff check the fill, confirm it, and pack from a list for each box. They can take dropped or sold doughnuts off the count at any stage. [NOTES.md](NOTES.md) has the rules.

## Starting it
It's written in Stet. Its tests and `stet run --watch` need Node 22.15 or later, and one test script needs Python 3.

    ADMIN_EMAIL=you@example.com ADMIN_PASSWORD=a-long-password stet run --watch

Sign in at http://127.0.0.1:8081, and then:
1. Set the time zone and the notice under **Shop settings**, in the account menu.
2. Go to **Kitchen** and **Post a day**. A new shop can add twelve classic flavors there.
3. Label each flavor under **Flavors**. Until then, it's kept out of any box that avoids an allergen.
4. Order from the **Menu**. Anyone can join, with a mailed code, which `stet run` prints.
5. Wait for the cutoff or press **Close orders now**, and then confirm and pack.

Staff are invited under **People**. Any admin can demote or disable another.

## What's proved, and what's tested
`stet prove --thorough` proves these, taking Stet's store and sign-in on trust. Each says where its proof stops.

**Boxes and the fill**
- No box has a flavor that its customer ruled out, or more doughnuts than spaces. A day's boxes never hold more of a flavor than the shop is making. That the counts are saved as staff typed them, and that a flavor can't be added again under another spelling, are only tested.
- Every surprise, filled or swapped in, is a flavor that its customer was offered when they last saved the box. That leaves out a box that was last saved by a release which didn't record this.
- Closing a day always ends with its fill made, whatever was ordered. It can't crash or run forever. That this happens at the cutoff, and how long it takes, are only tested.
- After a fresh fill, no spare doughnut that an unpacked box accepts could fill a space in it, or save it a repeat. A swap or a canceled box can change that.
- No other way of dealing the same trays to the same boxes fills more spaces. A short box only misses out on a surprise that it accepts if the box which got it would otherwise have a larger share of its spaces empty, or the same share and an earlier order. Both are proved of the dealing alone, and tested for a whole day. That a shortage is still fair where other boxes have to change flavors, that the whole day has the fewest repeats, and that plentiful flavors go first are only tested.
- The kitchen is sent every box with its true contents and the flavors that are kept out of it or have it on hold, and once orders close, a flag for each empty space. The names, notes and totals, the allergens that a hold names, and the advice on clearing a flag or a hold, are only tested.

**Allergens**
- A flavor clashes with a box just when its saved label has an allergen that the box avoids, or it has no label and the box avoids any. That a label is saved as staff ticked it is only tested.
- No saved change puts a doughnut in a box that it clashes with, or adds an allergen that clashes with what the box keeps.
- No saved change packs a box or hands it over while something in it clashes. Undoing a pickup doesn't count as packing.
- A change to a label changes no day, and so no box or reservation.
- A fresh fill leaves no clashing surprise in an unpacked box, and a day refuses to be confirmed while there is one.
- These are only tested: that the server passes each day the real labels, so that a safe flavor isn't turned away; that no order or fill blocks a correction; and that staff are then shown every box that it affects.

**Orders**
- An order is saved with the size, must-haves, nevers and allergens that the server was sent, and as offered just the flavors that are then on its day's menu or unretired. A box that's withdrawn or canceled is gone.
- A day accepts an order, a change, a withdrawal or one of the staff's steps just when its rules allow that, and a refusal changes nothing. The server first makes some refusals of its own, for a seventh box, an unknown flavor or a stale screen. Those, and that it passes on the rest, are only tested.
- Saving counts or a cutoff leaves a closed day as it was, unless the call names that day's fill as it now stands. That the page asks first, that a changed fill gets a different name, and that an agreed save goes through are only tested.

**Taking doughnuts off**
- A day lets doughnuts be taken off just when that many of the flavor are in no box, and at least one doughnut would be left.
- Each call that succeeds lowers that flavor's count by just that many, and takes it off the menu if none are left. It changes no other count, no box, no stage or cutoff, and no other day.
- These are only tested: that a call which is sent again counts once, that two people's calls both count, and that an older counts form can't put the doughnuts back.

**Every change that the server can save**
- Only its customer sets a box's must-haves, nevers and allergens, or renews what it was offered, while orders are open, and an order never passes to another customer.
- No box is packed before the fill is confirmed, or changes while it's confirmed or packed.
- Only staff change flavors, and only an admin the shop's settings.
- A customer changes no day's counts, cutoff or stage, and no box but their own.†
- A box only goes if its customer withdraws it while orders are open, or staff cancel it with a reason before it's picked up. That reason is never changed or removed.†
- Every box has a ticket, which says whose it is, and a ticket with no box was canceled.†

† These rest on the last one being true of the data that the server starts with. It's proved of a new shop, and checked when the server starts on an earlier release's data.

**Privacy**
- "My boxes" is never refused for want of a box.† It has only the customer's own boxes, with surprises only once they're confirmed or packed. A box that hasn't been handed over is on hold there, and so isn't called ready, just when a doughnut that's shown clashes. It has all their upcoming boxes, canceled or not, and leaves out an earlier one only if it has twelve others.
- A box that's been handed over shows there as picked up. If it's for today or later, it warns of just the flavors in it that clash, and no other box warns of any. The allergens that a warning names are only tested.
- Reading, changing or withdrawing someone else's box gets one and the same refusal, whether or not there's such a box.

The rules about saved changes, including the three on allergens, are checked on every call as well. These three are only checked, and nothing is saved if one is broken:
- With nobody signed in, a day can only be filled, and only once its cutoff has come.
- Only staff set someone else's name.
- Nobody sets the nevers or allergens that someone else's next order starts with.

`stet test --thorough --scripts` tests the rest:
- That the fill is the best there is. It's compared with trying every deal of three small boxes, and searched for any improvement with up to thirty boxes of both sizes. A day of 500 boxes and 30 flavors is run on the built server, where labels are then corrected and the spares taken off. By hand, it fills in under a second, and one with 200 flavors in about three.
- Thousands of drawn days, with orders, changes, new and retired flavors, corrected labels, new counts, doughnuts taken off, swaps, cancels, packing and reopening. After each step, the fill, the flags and the holds are compared with a plain model. Two hundred more go through the server, with restarts, and there the warnings in My boxes are compared too.
- That nothing sent to a customer depends on another's name, nevers, allergens or reason for canceling, or on a fill that isn't confirmed, and that customers can't use the staff's calls. The menu does show how many of a flavor are left, and a confirmed box can depend on what others ruled out or avoid.
- What the screens show, the flavors that My boxes says are kept out, the nevers and allergens that an order starts with, half-built boxes, cutoffs and time zones, races, stale screens, lost replies and restarts.

## Reading the code
Start at src/bake.stet, which is one day and its claims, and src/dealing.stet, which chooses the surprises. src/dealing_proof.stet says why that works, and src/plain_day.tests is the model. src/state.stet has what's saved and who may change it, and src/access.stet who may see an order. share/allergens.stet says what a clash is. The page is in site/, and share/ has the types that both sides use.

The page uses Stet's look, data tables, dialogs, toasts, tabs, menus, drafts and combobox. It leaves out two that might have fitted. A day's boxes are cards and not a data table, since each is a packing list to print. Nevers are buttons on the flavors and not a MultiSelect, so that a customer sees every flavor before deciding. The seven allergens are checkboxes for the same reason.

## Putting it online
Stet's pages are experimental, and `stet doc KNOWN.pages` lists their known bugs.

For a hosting service, run `stet release --verify --target x86_64-linux-gnu` and then `stet deploy docker`, which adds a Dockerfile and out/backup. Ship everything in out/, and give it these settings. `stet doc DEPLOY BACKUPS` has the rest.
- HOST=0.0.0.0 serves other machines, and PORT is 8080 by default. HOSTS lists the names that people call it by, separated by commas, such as notes.example.com or a router's nas.lan or nas.fritz.box. The server refuses any other, apart from an address or a local name such as localhost.
- STET_BEHIND_PROXY=https says that a proxy in front of it handles TLS. With no proxy, as on a local network, set it to `none`. Passwords and cookies then travel unencrypted.
- DATA is the folder that it saves in, which has to be on a disk that lasts. After the first start, set DATA_THERE=1, so that it won't start empty if that disk is missing. Back it up with `out/backup --from FOLDER --to NEW_FOLDER`, and never with cp.
- ADMIN_EMAIL and ADMIN_PASSWORD add an admin. Use an address that's yours, since its mail can reset the password. If no admin can sign in, a new address adds another.
- SMTP is the mail relay's HOST:PORT, and SMTP_LOGIN is user:password@HOST if it needs a login. MAIL_FROM is the sender's address, and SITE_URL is where a mail's links lead.
