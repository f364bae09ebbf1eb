# Reviews

## 2027-01-08, at 241d719
One small bug, and seven cases for the owner to decide. The first two of those matter more than the bug, since they can put an allergen in a box.

### Bug
**An open counts form can put back doughnuts that were taken off, with no refusal, if another count has gone up.** Seen in a scene, and in Chromium on the built server.
- **Input.** A day has 24 Honey Glazed and 12 Lemon Drizzle. Tia opens "Counts and cutoff", reads 24, and types nothing yet. A colleague saves 24 Lemon Drizzle, and someone takes off 7 Honey Glazed. Tia has baked six more, so she types 30 for Honey Glazed and saves.
- **Right answer.** The save is refused once as out of date, as it is when Lemon Drizzle is left alone. The ticket says that an earlier form "can't put them back unnoticed". NOTES.md says that this "goes for any fall in the day's total, even one from before typing began", and the total fell from 48 to 41.
- **What it did.** It saved 30 at the first press, so the day counts seven doughnuts that have gone. The field had changed to 17, with no message. The same happens if the seven are taken off before Lemon Drizzle goes up.

### For the owner to decide
Each was seen in a scene. The likeliest to do harm come first.
1. **Should going back to a half-built box undo allergens and nevers that were set since?** Ann starts Tuesday's box with one must-have, and leaves it. She orders Wednesday's, avoiding tree nuts and ruling out Lemon Drizzle. Tuesday's form now opens with tree nuts ticked, but "Continue here" unticks it and drops the never, with no message. She orders, and gets four Maple Pecan and four Lemon Drizzle. Her next order starts with no allergens or nevers either, though she never took one off.
2. **Should two corrections to one label both count?** Sam ticks milk on a flavor while Tia saves egg on it. Sam is asked "Keep mine" or "Use theirs", but the dialog doesn't say what theirs is. "Keep mine" and Save take egg off the label.
3. **Should a box that's picked up late still get a warning?** Bo avoids egg, and picks up Tuesday's box on Wednesday. Staff then add egg to a flavor in it. They're shown no box, and My boxes has no warning, since both go by the pickup day.
4. **Should the kitchen mark a handed-over box that clashes?** Its card only says "Picked up", so for a phone order the list after saving the label is all that most staff get. If the network fails between the save and that list, the dialog says "The server can't be reached. Please try again", though the label is saved. Saving again shows the list, but after Cancel it doesn't come.
5. **How should staff record a dropped doughnut when none of its flavor is spare?** This is the first open question in NOTES.md. With all four Lemon Drizzle in confirmed boxes, taking off one is refused, though the ticket allows up to the count. The fill puts variety first, so a scarce flavor often has no spares.
6. **Should taking off warn when it leaves accepted orders short?** While orders are open, all but the must-haves count as spare. With a dozen ordered, staff took off 35 of the 36, in a dialog that says "no box changes". At the close that box had 11 flagged spaces.
7. **Should an untouched "Post a day" form change its date by itself?** Two people open it for Wednesday, and one posts. The other's form moves to Thursday with no message, and their press opens Thursday for orders.

### What else was tried, and held
- **The fill.** On the built server, 600 random days with nevers, allergens, take-offs and odd flavor names, 295 of them short. Every box's number of surprises matched a separate model of the rule on shortages.
- **The largest day.** 500 dozens with 30 to 200 flavors and long lists of nevers filled in 1 to 4 seconds, and the fill was the same after a kill.
- **Repeats.** Twenty take-offs, each sent three times from 16 threads and again after a kill, each counted once. So did one from the page with a lost reply, an outage, a reload or a double click.
- **Stale screens.** A counts form after a reload, after Back, while its question was up, and when a retired flavor sold out. A swap whose flavor had just been taken off. A double click on "Mark packed" under "To pack".
- **Edges.** Bad numbers to take off, the years 0 and 9999, every time zone, inviting an address that has an account, 26 flavors falling to 25, a small phone, and starting on the first release's data.
