# Baker's Choice Dozen

Doughnut preorders for one shop. Staff post how many of each flavor they'll make. Customers order a box, name their must-haves, their nevers and any allergens to avoid, and leave the rest to the baker. At the cutoff the app fills the open spaces and flags any that it can't. Staff check the fill, confirm it, and pack from a list for each box. They can take dropped or sold doughnuts off the count at any stage. [NOTES.md](NOTES.md) has the rules.

## Starting it
It's written in Stet. Its tests and `stet run --watch` need Node 22.15 or later, and one test script needs Python 3.

    ADMIN_EMAIL=you@example.com ADMIN_PASSWORD=a-long-password stet run --watch

Sign in at http://127.0.0.1:8081, and then:
1. Set the time zone and the notice under **Shop settings**, in the account menu.
2. Go to **Kitchen** and **Post a day**. A new shop can add twelve classic flavors there.
3. Label each flavor under **Flavors**. Until then, it's kept out of any box that avoids an allergen.
4. Order from the **Menu**. Anyone can join, with a mailed code, which `stet run` prints.
5. Wait for the cutoff or press **Close orders now**, and then confirm and pack.

**Post a day** starts from the last day that's posted before the one it suggests. Each flavor starts from the count that staff last gave it on that day, by posting the day or by changing that flavor's count. Taking doughnuts off doesn't alter that, and nor does saving another flavor's count or the cutoff. Retired flavors stay off. A day from an earlier release goes by its counts as they stood at the upgrade.

Staff are invited under **People**. Any admin can demote or disable another.

## What's proved, and what's tested
`stet prove --thorough` proves the rules below, taking Stet's store and sign-in on trust. Each says where its proof stops, and they all share two limits:
- The proofs are about what the server saves and sends. What the screens show and send is only tested.
- Where a day is proved to accept something, the server could still refuse the call before it reaches the day. That it doesn't is only tested.

**Boxes and the fill**
- No box has a flavor that its customer ruled out, or more doughnuts than spaces.
- A day's must-haves and surprises never come to more of a flavor than its count, and no fill or swap takes a must-have away.
- Every surprise, filled or swapped in, is a flavor that its customer was offered when they last saved the box. This doesn't cover a box from an earlier release, which didn't record what was offered.
- Filling a day can't crash or run forever, whatever was ordered. That it happens at the cutoff, and how long it takes, are only tested.
- After a fresh fill, no spare doughnut that an unpacked box accepts could fill a space in it, or save it a repeat.‡ A later swap, canceled box or corrected label can change that.
- The step that chooses the surprises fills as many spaces as any choice could. It only gives another box a surprise that a short box accepts if the other would have a larger share of its spaces empty without it, or the same share and an earlier order. That the day's saved fill does both is only tested.
- The kitchen's list has every box, with what's in it, the flavors that are kept out of it or have it on hold, and once orders close, a flag for each empty space.
- These are only tested: that counts are saved as typed; that a flavor can't be added again under another spelling; that a shortage is still fair where other boxes have to change flavors; that the whole day has the fewest repeats; that plentiful flavors go first; and the rest of the kitchen's list, such as names, notes, totals, which boxes are packed, and advice.

**Allergens**
- A flavor clashes with a box just when its saved label has an allergen that the box avoids, or it has no label and the box avoids any.
- No saved change puts a doughnut in a box that it clashes with, or makes a box avoid an allergen that's already in it.
- No box is packed or handed over while something in it clashes. Undoing a pickup doesn't count as packing.
- Changing a label changes no box or reservation.
- A fresh fill leaves no clashing surprise in an unpacked box, and a fill can't be confirmed while there is one.‡
- Saving a flavor puts on its label every allergen that the call adds, and drops one only if the call takes it off.
- These are only tested: that the dialog sends what staff ticked, and takes off only what they saw on the label; that no order or fill blocks a correction; that staff are then shown the boxes that it affects, for today or later; and which allergens a hold or a warning names.

**Orders**
- An order is saved with the size, nevers and allergens that the server was sent. A new one from the page also gains its customer's remembered nevers and allergens, apart from those that it says were taken off. It has every must-have that was sent, unless the box then rules that flavor out. Which ones are remembered, and that the page keeps a half-built box's choices and what was taken off it, are only tested.
- An order counts as offered just the flavors that are then on its day's menu, or aren't retired.
- A box that's withdrawn or canceled is taken out of its day.
- A day accepts an order, a change, a withdrawal or one of the staff's steps just when its rules allow that, and a refusal changes nothing.‡ The server's own refusals, for a seventh box, an unknown flavor or a stale screen, are only tested.
- Saving counts or a cutoff leaves a closed day as it was, unless the call agrees to lose its fill. That the page asks first, and that the agreement lapses if the fill changes, are only tested.

**Taking doughnuts off**
- A day lets doughnuts be taken off just when that many of the flavor are spare, and at least one doughnut would be left. Until the fill, all but the must-haves count as spare, so taking some off can leave an accepted order short.
- Each accepted call lowers that flavor's count by just that many, and takes it off the menu if none are left. It changes no other count, no box, no stage or cutoff, and no other day.
- The count that staff last gave a flavor only changes when they save a different count for that flavor, and never by taking doughnuts off. That "Post a day" starts from those counts is only tested.
- These are only tested: that a call which is sent again counts once, that a freshly opened dialog's counts too, that two people's calls both count, and that a counts form is refused once if a count has changed.

**Every change that the server can save**
- Only its customer sets a box's must-haves, nevers and allergens, or renews what it was offered, and only while orders are open. An order never passes to another customer.
- No box is packed before the fill is confirmed. What's in a box doesn't change while the fill is confirmed, or while the box is packed.
- Only staff change flavors, and only an admin the shop's settings.
- A customer changes no day's counts, cutoff or stage, and no box but their own.†
- A box only goes if its customer withdraws it while orders are open, or staff cancel it with a reason before it's picked up. That reason is never changed or removed.†
- Every box has a *ticket*, which says whose it is. A ticket has no box only if staff canceled it.†

**My boxes, and privacy**
- "My boxes" never fails for want of a box.† It lists only the customer's own boxes. It has all of those for today or later, canceled or not, and leaves out an earlier one only if it shows twelve others. A phone order belongs to whoever took it.
- It shows a box's surprises only once the fill is confirmed or the box is packed.
- A box that hasn't been handed over shows as on hold just when a doughnut that the customer can see clashes.
- A box that's been handed over shows as picked up. If it's for today or later, it warns of just the flavors in it that clash. No other box has a warning.
- Reading, changing or withdrawing someone else's box gets the same refusal as for a box that doesn't exist.
- These are only tested: that "My boxes" calls a box canceled or ready only when it is, and which day is today in the shop's time zone.

† These assume that the boxes and tickets agree when the server starts. That's proved of a new shop, and checked when the server starts on an earlier release's data.

‡ These assume that the day is given the shop's saved labels, which is only tested. The other rules on allergens don't rest on that.

The rules under "Every change", and those against putting a clash in a box, packing one, or changing a box by its label, are also checked on every call. These three are checked but not proved, and nothing is saved if one is broken:
- With nobody signed in, a day can only be filled, and only once its cutoff has come.
- Only staff set someone else's name.
- Nobody sets the nevers or allergens that someone else's next order starts with.

`stet test --thorough --scripts` tests the rest:
- That the fill is the best there is. It's compared with trying every deal of three small boxes, and searched for any improvement with up to thirty boxes of both sizes. A day of 500 boxes and 30 flavors is run on the built server, where labels are then corrected and the spares taken off. By hand, it fills in under a second, and one with 200 flavors in three or four.
- Thousands of drawn days, with orders, changes, new and retired flavors, corrected labels, new counts, doughnuts taken off, swaps, cancels, packing and reopening. After each step, the fill, the flags and the holds are compared with a plain model. Two hundred more go through the server, with restarts, and there the warnings in My boxes and the counts that "Post a day" suggests are compared too.
- Drawn runs through the page: a half-built box while other boxes are ordered, two people correcting one label, and a counts form while the counts change. Nine of the staff's dialogs are also opened again after a save that was left in doubt.
- That nothing sent to a customer depends on another's name, nevers, allergens or reason for canceling, or on a fill that isn't confirmed, and that customers can't use the staff's calls. The menu does show how many of a flavor are left, and a confirmed box can depend on what others ruled out or avoid.
- What the screens show, the flavors that My boxes says are kept out, the nevers and allergens that an order starts with, half-built boxes, cutoffs and time zones, races, stale screens, lost replies and restarts.

## Reading the code
Start at src/bake.stet, which is one day and its claims, and src/dealing.stet, which chooses the surprises. src/dealing_proof.stet says why that works, and src/plain_day.tests is the model. src/state.stet has what's saved and who may change it, and src/access.stet who may see an order. share/allergens.stet says what a clash is. The page is in site/, and share/ has the types that both sides use.

The page uses Stet's look, data tables, dialogs, toasts, tabs, menus, drafts and combobox. It leaves out two that might have fitted. A day's boxes are cards and not a data table, since each is a packing list to print. Nevers are buttons on the flavors and not a MultiSelect, so that a customer sees every flavor before deciding. The seven allergens are checkboxes for the same reason.

## Putting it online
Stet's pages are experimental, and `stet doc KNOWN.pages` lists their known bugs.

For a hosting service, run `stet release --verify --target x86_64-linux-gnu` and then `stet deploy docker`, which adds a Dockerfile and out/backup. Ship everything in out/, and give it these settings. `stet doc DEPLOY BACKUPS` has the rest.
- HOST=0.0.0.0 serves other machines, and PORT is 8080 by default. HOSTS lists the names that people call it by, separated by commas, such as notes.example.com or a router's nas.lan or nas.fritz.box. The server refuses any other, apart from an address or a local name such as localhost.
- STET_BEHIND_PROXY=https says that a proxy in front of it handles TLS. With no proxy, as on a local network, set it to `none`. Passwords and cookies then travel unencrypted.
- DATA is the folder that it saves in, which has to be on a disk that lasts. After the first start, set DATA_THERE=1, so that it won't start empty if that disk is missing. Back it up with `out/backup --from FOLDER --to NEW_FOLDER`, and never with cp.
- ADMIN_EMAIL and ADMIN_PASSWORD add an admin. Use an address that's yours, since its mail can reset the password. If no admin can sign in, a new address adds another.
- SMTP is the mail relay's HOST:PORT, and SMTP_LOGIN is user:password@HOST if it needs a login. MAIL_FROM is the sender's address, and SITE_URL is where a mail's links lead.
