# Baker's Choice Dozen

This is a web app that takes doughnut preorders for one shop. Staff post how many of each flavor they'll make on a day. Customers order a box, and choose as much or as little of it as they like. When orders close, the app fills the remaining spaces from what the shop has most of, and staff check that and pack from a list for each box. The app takes no money, so customers pay at the counter.

[NOTES.md](NOTES.md) has the detailed rules. It and this page use these words:
- A **must-have** is a doughnut that a customer insists on, and a **never** is a flavor that they rule out.
- The **fill** is made at the day's **cutoff**. It puts a **surprise** in each open space, and **flags** any space that it can't fill.
- A flavor's **label** lists its allergens. The flavor **clashes** with a box that avoids one of them. If a corrected label makes a doughnut clash with the box that it's in, the box goes **on hold**.
- A flavor is **kept out** of a box if its customer wasn't offered it, and so couldn't have ruled it out.

## Trying it
The app is written in Stet. Its tests and `stet run --watch` need Node 22.15 or later, and one test script needs Python 3. Start a new shop from this folder:

    ADMIN_EMAIL=you@example.com ADMIN_PASSWORD=a-long-password stet run --watch

1. Open http://127.0.0.1:8081, press **Sign in or join**, and sign in with that address and password.
2. Go to **Kitchen**, press **Post a day**, and then press **Add twelve classics**.
3. The form suggests tomorrow. Set **Orders close** to **On the day**, so that the cutoff can't have passed. Enter 24 Honey Glazed, 12 Lemon Drizzle, 6 Maple Pecan and 12 Raspberry Jam, and press **Post this day**.
4. Go to **Menu**, and press **Order a box**. Choose **Half dozen**, press **+** twice on Maple Pecan, press **Never** on Lemon Drizzle, and press **Place order**. My boxes shows 2 Maple Pecan and 4 of the baker's choice.
5. Go to **Kitchen**, and open tomorrow. To save waiting for the cutoff, press **Close orders now** and **Close and fill**. Then press **Confirm the fill**.

The box now holds **2 Honey Glazed, 2 Maple Pecan and 2 Raspberry Jam**, as both its packing list and My boxes show. It has its two must-haves and no Lemon Drizzle, and the other four spaces were filled with as few repeats as possible. **Mark packed** and **Hand over** finish the job.

## Running a shop
First set the time zone and the notice, which can give your prices. They're under **Shop settings**, in the account menu. Invite staff under **People**, and bear in mind that any admin can demote or disable another. Customers join by themselves with a mailed code, which `stet run` prints.

Label each flavor under **Flavors**, including the classics. Until it has a label, a flavor counts as containing all seven allergens, so it clashes with any box that avoids one.

Each day then goes as it did above, except that orders close by themselves at the cutoff. If doughnuts are dropped or sold at the counter, open the day and take them off its count under **By flavor**. That works at any stage.

**Post a day** suggests the first day after today that isn't posted, and starts from the last day that's posted before that one. Each flavor starts from the count that staff last gave it on that day, by posting the day or by changing that flavor's count. Taking doughnuts off doesn't alter that, and nor does saving another flavor's count or the cutoff. Retired flavors stay off. A day from an earlier release goes by its counts as they stood at the upgrade.

## What's proved
`stet prove --thorough` proves everything in this section, for every input. The proofs are about what the server saves and sends, and not about the screens. They take three things on trust:
- Stet's store and sign-in work as they should.
- The server passes a day the shop's saved labels. That only matters to what's said of clashes in a fresh fill, and of which steps a day accepts.
- Each box has a *ticket*, which says whose it is, and only a canceled order's ticket has no box. That's proved of a new shop and after every change, but it's only checked when the server starts on an earlier release's data.

### Boxes
No box has a flavor that its customer ruled out, or more doughnuts than spaces. A day's boxes never hold more of a flavor than its count, and no fill or swap takes a must-have away.

Every surprise is a flavor that its customer was offered when they last saved the box, which means one that was then on that day's menu or wasn't retired. This leaves out boxes from before offers were recorded.

No box is packed before the fill is confirmed. What's in a box doesn't change while the fill is confirmed, or while the box is packed.

### The fill
Closing a day and filling it can't crash or run forever, whatever was ordered. Straight after a fill, no spare doughnut that an unpacked box accepts could fill a space in it or save it a repeat. A fill leaves no clashing surprise in an unpacked box, and can't be confirmed while there is one.

The step that chooses the surprises fills as many spaces as any choice could. It only gives another box a surprise that a short box accepts if the other would have a larger share of its spaces empty without it, or the same share and an earlier order.

### Allergens
A flavor clashes with a box just when its saved label has an allergen that the box avoids, or it has no label and the box avoids any. No change puts a doughnut in a box that it clashes with, or makes a box avoid an allergen that's already in it. No box is packed or handed over while something in it clashes, though a pickup can still be undone.

Saving a flavor puts on its label every allergen that the call adds, and drops one only if the call removes it. Changing a label changes no box or reservation.

### Orders
An order is saved with the size, nevers and allergens that the server was sent. If a new order says what was unticked, it also gains the rest of its customer's remembered nevers and allergens. It has every must-have that was sent, unless the box then rules that flavor out. A box that's withdrawn or canceled is taken out of its day.

Once an order, a change, a withdrawal or one of the staff's steps reaches a day, the day accepts it just when its rules allow that. A refusal changes nothing.

### Counts
Saving counts or a cutoff leaves a closed day as it was, unless the call agrees to lose its fill.

A day lets doughnuts be taken off just when that many of the flavor are spare, and it would keep at least one doughnut. That lowers the flavor's count by just that many, and takes it off the menu if none are left. It changes no other count, no box, no stage or cutoff, and no other day. The count that staff last gave a flavor only changes when they save a different one for that flavor.

### Who may change what
Only its customer sets a box's must-haves, nevers and allergens, or renews what it was offered, and only while orders are open. An order never passes to another customer. A customer changes no other box, and no day's counts, cutoff or stage. Only staff change flavors, and only an admin changes the shop's settings.

A box only goes if its customer withdraws it while orders are open, or staff cancel it with a reason before it's picked up. That reason is never changed or removed.

### What the kitchen and customers are sent
The kitchen's list has every box, with what's in it and the flavors that are kept out of it or have it on hold. Once orders close, it has a flag for each empty space.

My boxes never fails for want of a box, and lists only the customer's own. It has all of those for today or later, canceled or not, and leaves out an earlier one only if it shows twelve others. Reading, changing or withdrawing someone else's box gets the same refusal as for a box that doesn't exist.

My boxes has a box's surprises only once the fill is confirmed or the box is packed. Until it's handed over, a box is on hold there just when a doughnut that the customer can see clashes. After that, a box for today or later is listed as picked up, and warns of just the flavors in it that clash. No other box has a warning.

## What's checked on every call
These three rules aren't proved, but the server saves nothing if a change would break one:
- With nobody signed in, a day can only be filled, and only once its cutoff has come.
- Only staff set someone else's name.
- Nobody sets another customer's remembered nevers or allergens.

## What's only tested
Nothing else is proved. `stet test --thorough --scripts` tests the rest, which includes:
- **The screens.** That covers all that they show and send, such as half-built boxes, the ticks on a label, the question before a fill is lost, and a counts form that's out of date.
- **The saved fill.** Tests check that it's made at the cutoff, fills the most spaces, shares a shortage fairly, has the fewest repeats and takes plentiful flavors first.
- **The way to a day.** The server passes a day the saved labels, and saves counts as they were typed. It refuses a seventh box, an unknown flavor or a stale screen itself, and lets other calls through.
- **Flavors.** One can't be added again under another spelling. No order or fill blocks a correction, and staff are then shown the boxes that it affects.
- **The other details.** These are which choices are remembered, what "Post a day" suggests, which allergens a hold or a warning names, and the kitchen's names, notes, totals, progress and advice. So are which day is today, and whether My boxes is right to call a box canceled or ready, an earlier box picked up, or a flavor kept out.
- **Privacy.** Customers can't use the staff's calls. Nothing that one is sent depends on another's name, nevers, allergens or reason for canceling, or on a fill that isn't confirmed. The menu does show how many of a flavor are left, and a confirmed box can depend on what others ruled out or avoid.
- **Things going wrong.** The tests try races, lost replies and restarts. A call that's sent again counts once, while one from a freshly opened dialog or a second person counts too.

Many of those tests draw their steps at random. Thousands of drawn days are compared with a plain model after each step, and two hundred more go through the server. The fill is compared with trying every deal of three small boxes, and searched for any improvement with up to thirty. A script runs a day of 500 boxes and 30 flavors on the built server. Timed by hand, that day fills in under a second, and one with 200 flavors in three or four.

## Reading the code
Start at src/bake.stet, which is one day and its claims, and src/dealing.stet, which chooses the surprises. src/dealing_proof.stet says why that works, and src/plain_day.tests is the model. src/state.stet has what's saved and who may change it, and src/access.stet says who may see an order. share/allergens.stet says what a clash is. The page is in site/, and share/ has the types that both sides use. The helpers that tests share are in src/helpers.tests.

The page uses Stet's look, data tables, dialogs, toasts, tabs, menus, drafts and combobox. It leaves out two that might have fitted. A day's boxes are cards and not a data table, since each is a packing list to print. Nevers are buttons on the flavors and not a MultiSelect, so that a customer sees every flavor before deciding. The seven allergens are checkboxes for the same reason.

## Putting it online
Stet's pages are experimental, and `stet doc KNOWN.pages` lists their known bugs.

For a hosting service, run `stet release --verify --target x86_64-linux-gnu` and then `stet deploy docker`, which adds a Dockerfile and out/backup. Ship everything in out/, and give it these settings. `stet doc DEPLOY BACKUPS` has the rest.
- HOST=0.0.0.0 serves other machines, and PORT is 8080 by default. HOSTS lists the names that people call it by, separated by commas, such as notes.example.com or a router's nas.lan or nas.fritz.box. The server refuses any other, apart from an address or a local name such as localhost.
- STET_BEHIND_PROXY=https says that a proxy in front of it handles TLS. With no proxy, as on a local network, set it to `none`. Passwords and cookies then travel unencrypted.
- DATA is the folder that it saves in, which has to be on a disk that lasts. After the first start, set DATA_THERE=1, so that it won't start empty if that disk is missing. Back it up with `out/backup --from FOLDER --to NEW_FOLDER`, and never with cp.
- ADMIN_EMAIL and ADMIN_PASSWORD add an admin. Use an address that's yours, since its mail can reset the password. If no admin can sign in, a new address adds another.
- SMTP is the mail relay's HOST:PORT, and SMTP_LOGIN is user:password@HOST if it needs a login. MAIL_FROM is the sender's address, and SITE_URL is where a mail's links lead.
