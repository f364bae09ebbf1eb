# Baker's Choice Dozen

Doughnut preorders for one shop. Staff post how many of each flavor they'll make. Customers order a box, name their must-haves and their nevers, and leave the rest to the baker. At the cutoff the app fills the open spaces and flags any that it can't. Staff check the fill, confirm it, and pack from a list for each box. [NOTES.md](NOTES.md) has the rules.

## Starting it
It's written in Stet. Its tests and `stet run --watch` need Node 22.15 or later, and one test script needs Python 3.

    ADMIN_EMAIL=you@example.com ADMIN_PASSWORD=a-long-password stet run --watch

Sign in at http://127.0.0.1:8081, and then:
1. Set the time zone and the notice under **Shop settings**, in the account menu.
2. Go to **Kitchen** and **Post a day**. A new shop can add twelve classic flavors there.
3. Order from the **Menu**. Anyone can join, with a mailed code, which `stet run` prints.
4. Wait for the cutoff or press **Close orders now**, and then confirm and pack.

Staff are invited under **People**. Any admin can demote or disable another.

## What's proved, and what's tested
`stet prove --thorough` proves, taking Stet's store on trust, that:
- A day's boxes never hold more of a flavor than the shop is making.
- No other order, fill, swap or change of counts alters a box's must-haves or nevers. Only its customer can, while orders are open. Staff can still cancel the whole box.
- None of a day's operations packs a box before the fill is confirmed, or changes what's in a box that's confirmed or packed.
- An order never passes to another customer. Only staff change flavors, and only an admin the shop's settings.

These are checked on every call, and nothing is saved if one is broken:
- No box has a flavor that its customer ruled out, or more doughnuts than spaces.
- The surprises that the fill proposes are all spare. The first proof above rests on this.
- A customer changes nothing in a day but their own boxes.

`stet test --thorough --scripts` only tests the rest:
- That the fill is as full, fair and varied as it can be, and favors the plentiful flavors. It's compared with trying every possible fill of small days, and run on a day of 500 boxes, which takes about a second.
- That empty spaces are flagged, and everything else that the screens show.
- That customers can't see each other's orders or use the staff's calls.
- Cutoffs and time zones, races, stale screens, lost replies and restarts.

## Reading the code
Start at src/bake.stet, which is one day and its claims, and src/dealing.stet, which chooses the surprises. src/state.stet has what's saved and who may change it, and src/access.stet who may see an order. The page is in site/, and share/ has the types that both sides use.

The page uses Stet's look, data tables, dialogs, toasts, tabs, menus and combobox. It leaves out two that might have fitted. A day's boxes are cards and not a data table, since each is a packing list to print. Nevers are buttons on the flavors and not a MultiSelect, so that a customer sees every flavor before deciding.

## Putting it online
Stet's pages are experimental, and `stet doc KNOWN.pages` lists their known bugs.

For a hosting service, run `stet release --verify --target x86_64-linux-gnu` and then `stet deploy docker`, which adds a Dockerfile and out/backup. Ship everything in out/, and give it these settings. `stet doc DEPLOY BACKUPS` has the rest.
- HOST=0.0.0.0 serves other machines, and PORT is 8080 by default. HOSTS lists the names that people call it by, separated by commas, such as notes.example.com or a router's nas.lan or nas.fritz.box. The server refuses any other, apart from an address or a local name such as localhost.
- STET_BEHIND_PROXY=https says that a proxy in front of it handles TLS. With no proxy, as on a local network, set it to `none`. Passwords and cookies then travel unencrypted.
- DATA is the folder that it saves in, which has to be on a disk that lasts. After the first start, set DATA_THERE=1, so that it won't start empty if that disk is missing. Back it up with `out/backup --from FOLDER --to NEW_FOLDER`, and never with cp.
- ADMIN_EMAIL and ADMIN_PASSWORD add an admin. Use an address that's yours, since its mail can reset the password. If no admin can sign in, a new address adds another.
- SMTP is the mail relay's HOST:PORT, and SMTP_LOGIN is user:password@HOST if it needs a login. MAIL_FROM is the sender's address, and SITE_URL is where a mail's links lead.
