# Reviews

## 2027-01-08, at 241d719
One small bug, and seven cases for the owner to decide. The first two of those matter more than the bug, since they can put an allergen in a box.

### Bug
**An open counts form can put back doughnuts that were taken off, with no refusal, if another count has gone up.** Seen in a scene, and in Chromium on the built server.
- **Input.** A day has 24 Honey Glazed and 12 Lemon Drizzle. Tia opens "Counts and cutoff", reads 24, and types nothing yet. A colleague saves 24 Lemon Drizzle, and someone takes off 7 Honey Glazed. Tia has baked six more, so she types 30 for Honey Glazed and saves.
- **Right answer.** The save is refused once as out of date, as it is when Lemon Drizzle is left alone. The ticket says that an earlier form "can't put them back unnoticed". NOTES.md says that this "goes for any fall in the day's total, even one from before typing began", and the total fell from 48 to 41.
- **What it did.** It saved 30 at the first press, so the day counts seven doughnuts that have gone. The field had changed to 17, with no message. The same happens if the seven are taken off before Lemon Drizzle goes up.

### For the owner to decide
Each was seen in a scene. The likeliest to do harm come first.
1. **Should going back to a half-built box undo allergens and nevers that were set since?** Ann starts Tuesday's box with one must-have, and leaves it. She orders Wednesday's, avoiding tree nuts and ruling out Lemon Drizzle. Tuesday's form now opens with tree nuts ticked, but "Continue here" unticks it and drops the never, with no message. She orders, and gets four Maple Pecan and four Lemon Drizzle. Her next order starts with no allergens or nevers either, though she never took one off.
2. **Should two corrections to one label both count?** Sam ticks milk on a flavor while Tia saves egg on it. Sam is asked "Keep mine" or "Use theirs", but the dialog doesn't say what theirs is. "Keep mine" and Save take egg off the label.
3. **Should a box that's picked up late still get a warning?** Bo avoids egg, and picks up Tuesday's box on Wednesday. Staff then add egg to a flavor in it. They're shown no box, and My boxes has no warning, since both go by the pickup day.
4. **Should the kitchen mark a handed-over box that clashes?** Its card only says "Picked up", so for a phone order the list after saving the label is all that most staff get. If the network fails between the save and that list, the dialog says "The server can't be reached. Please try again", though the label is saved. Saving again shows the list, but after Cancel it doesn't come.
5. **How should staff record a dropped doughnut when none of its flavor is spare?** This is the first open question in NOTES.md. With all four Lemon Drizzle in confirmed boxes, taking off one is refused, though the ticket allows up to the count. The fill puts variety first, so a scarce flavor often has no spares.
6. **Should taking off warn when it leaves accepted orders short?** While orders are open, all but the must-haves count as spare. With a dozen ordered, staff took off 35 of the 36, in a dialog that says "no box changes". At the close that box had 11 flagged spaces.
7. **Should an untouched "Post a day" form change its date by itself?** Two people open it for Wednesday, and one posts. The other's form moves to Thursday with no message, and their press opens Thursday for orders.

### What else was tried, and held
- **The fill.** On the built server, 600 random days with nevers, allergens, take-offs and odd flavor names, 295 of them short. Every box's number of surprises matched a separate model of the rule on shortages.
- **The largest day.** 500 dozens with 30 to 200 flavors and long lists of nevers filled in 1 to 4 seconds, and the fill was the same after a kill.
- **Repeats.** Twenty take-offs, each sent three times from 16 threads and again after a kill, each counted once. So did one from the page with a lost reply, an outage, a reload or a double click.
- **Stale screens.** A counts form after a reload, after Back, while its question was up, and when a retired flavor sold out. A swap whose flavor had just been taken off. A double click on "Mark packed" under "To pack".
- **Edges.** Bad numbers to take off, the years 0 and 9999, every time zone, inviting an address that has an account, 26 flavors falling to 25, a small phone, and starting on the first release's data.

## 2027-01-08, a second review, at d403777
It looked where the first didn't: printing, several staff at once, accounts and roles, sessions, and a year of data. It found one rare bug, and six more cases for the owner. The code hasn't changed since the first review, so its bug and cases still stand.

### Bug
**After one take-off ends in "may or may not have been saved", a later sale of the same number isn't counted.** Seen in scenes, and in Chromium on the built server.
- **Input.** A day has 24 Honey Glazed. Sam takes off 1, which is saved, but its replies are lost for about a minute while the page's other calls get through. The dialog says "This may or may not have been saved. Please check." It shows 23, so he presses Cancel. Later another is sold, and he opens Take off again, on the same screen, and enters 1.
- **Right answer.** 22, or a refusal that lets him press again. Two doughnuts have gone, and the ticket and rule 15 say that each is counted once.
- **What it did.** The count stayed at 23. The dialog closed with "Took off 1 Honey Glazed.", beside a notice, "That was the same as your earlier try, so it's been saved only once." That still happened six hours later.
- **How far it goes.** One lost reply followed by the end of his session does the same. A plain outage doesn't, and nor does it happen after a reload, a visit to another screen or a different take-off. A label can be lost in this way too: Sam's save of egg ends with that message, a colleague takes egg off, and Sam ticks it and saves again. The dialog closes with the same notice, and the label has no egg.

### For the owner to decide
Each was seen in a scene or in Chromium. The likeliest to do harm come first.
1. **Should a printed list show that it's out of date?** Ann avoids egg, and her printed list has 3 Lemon Drizzle. Staff add egg to that flavor, reopen, fill again and confirm, which gives her 6 Honey Glazed and ends the hold. Her card doesn't say that it has changed, and "Mark packed" goes through, so whoever packs from the first sheet gives her egg. The two sheets have the same heading, with no time. A sheet also doesn't say which boxes are already packed or picked up.
2. **Should changing an older box replace the remembered allergens?** Ann orders a box for the office that avoids nothing, and then her own, which avoids tree nuts. She adds sesame to the office's. Her next order starts with sesame alone, though she never unticked tree nuts. NOTES.md allows this, as the allergens that she "last set".
3. **Should a colleague's press move the cards under a packer's hand?** Under "To hand over", Sam aims at box 3. Tia hands over box 2, the cards close up, and his click a moment later hands over box 4, with no question. Box 4 then leaves that list, and box 3 stays. The same happens under "To pack".
4. **Should later must-haves be able to empty an accepted box?** A day has 12 Honey Glazed and 24 Maple Pecan. Ann orders a dozen that avoids tree nuts, and gets no warning. Bo then insists on all 12 Honey Glazed. Her box still shows "12 × Baker's choice" while she could change it, and ends as "Ready for pickup" with "12 spaces couldn't be filled".
5. **Should someone who is no longer staff keep their phone orders?** Sam takes two, and is then made a customer. He still sees the callers' names, notes and allergens. He canceled one, which left no reason or trace in the kitchen, and unticked tree nuts on the other, which was then filled with two Maple Pecan.
6. **Should counter sales lower the next day's suggested counts?** This is the second open question in NOTES.md. After a day of 24 Honey Glazed and 12 Lemon Drizzle sold 15 and 12, "Post a day" starts from 9 and 0, so the flavor that sold best is left off the menu unless staff notice.

### What else was tried, and held
- **Size.** A year of days with 60 boxes each, and 16 days of 500. After a kill, each restarted in under a second, and the day that was compared had the same fill. In Chromium, a 500-box day opened in 8 seconds, and marked a box packed in half a second. Sixty lists printed on 16 pages, in light and dark mode.
- **Forms.** A box changed from two devices, a half-changed box whose allergens were saved elsewhere, and Back after ordering. A flavor added while "Post a day" or a counts form was open. A swap whose choices were reordered under it. Quick taps on a slowed browser, double clicks on "Hand over" and "Undo", and a held Enter.
- **Accounts.** A session that ended in the middle of an order, a second customer on the same device, staff demoted with the kitchen open, joining with an invited address, and staff inviting an invited admin again.
- **Time and the network.** A kitchen and My boxes that were offline while a label was corrected, screens left open for two days, and the cutoff after an early close was taken back.
- **Odd input.** Numbers such as "1,5", "1.000" and "１２" in three languages, readers in Honolulu and Kiritimati, bad addresses and page numbers, and flavor names that differ only by an accent.

## Since those reviews
Both bugs are mended, as are the first review's cases 1 and 2 and the second's case 6. The owner settled the rest as the app works, and NOTES.md gives each as a rule or a limit.
