# Notes

## Open questions
None.

## Rules that always hold
### Boxes
1. A box never contains a flavor that its customer ruled out. A surprise is always a flavor that they could have ruled out, and didn't.
2. A box has all of its must-haves, and never more doughnuts than it has spaces.
3. Must-haves are reserved when the order is accepted. No other order, no surprise and no change to the day's counts can take them, since a day's boxes never hold more of a flavor than the shop is making.
4. Every space that isn't filled is flagged, and each fill leaves as few as it can. Sharing a shortage never takes a must-have, or leaves a space empty that could have been filled.
5. The fill avoids repeats within a box where it can, and otherwise takes from the flavors with the most left.
6. Nobody places or changes an order after the cutoff, and only its customer can change what it asks for.
7. Nothing is packed until staff have confirmed the fill. A box doesn't change while its fill is confirmed, or once it's packed.
8. A box only goes if its customer withdraws it while orders are open, or staff cancel it with a reason before it's picked up. That reason is never changed or removed.
9. Every day is filled at its cutoff, whatever was ordered.
10. Saving counts or a cutoff never undoes a fill or a swap unless the person saving agreed to that.
11. No order, fill or swap puts a flavor in a box that it clashes with. Only correcting a label can leave a box holding one.
12. A box is never packed or handed over while something in it clashes.
13. Changing a label never changes what's in a box, or what's reserved.
14. Taking doughnuts off never changes what's in a box, or the day's stage.
15. Each doughnut that's taken off is counted just once, and no form puts it back unnoticed.
16. Nobody loses an allergen from a half-built box or a label without taking it off themselves.
17. Taking doughnuts off never changes what "Post a day" suggests.

### People
- **A visitor** sees the menus that are taking orders, and how many of each flavor are left.
- **A customer** also orders boxes, and changes or cancels their own until the cutoff. They see nobody else's, and see their own surprises only once staff have confirmed them.
- **Staff** also keep the list of flavors and their labels, post each day's counts, take doughnuts off them, see every box, review and confirm the fill, pack, hand over, and cancel an order with a reason. They can invite and disable customers.
- **An admin** also sets the shop's name, notice and time zone, and gives out roles.

## Other rules
### Saves that are in doubt
- After "This may or may not have been saved", pressing again in the same dialog counts once. What's entered or agreed in a freshly opened dialog is a new change. That may be stopped once, and is never passed off as saved.
- With no dialog, as with "Mark packed", the same press again is taken for another try. If a colleague has undone the first, it changes nothing and the screen shows that, and the next press works.

### Ordering
- A box is a dozen or a half dozen. A customer can have six for one day, and a day takes 500. Staff have no limit of their own, so that they can take orders by phone.
- Orders stop once the day's doughnuts are spoken for. A space can still go unfilled, because of nevers, clashes, flavors that are kept out or a lowered count.
- Only the person who took a phone order can change it. Others can cancel it and order again. If that person stops being staff, it's still theirs to read, change or withdraw, as any customer's box is.
- The limit of six boxes is the only guard against no-shows. A disabled account keeps its boxes, for staff to cancel one at a time.
- There's no money in it. The shop's notice can give prices, and customers pay at the counter.
- A customer's new order starts with the nevers that they last set, by ordering or by changing a box's, even if that box has since been canceled. So it does with the allergens, which are remembered separately. Changing an older box's replaces the remembered ones with that box's, even if one is only added. Staff's orders start with neither.
- A box that's half built, or half changed, stays on the device for that account until it's saved or discarded. It reserves nothing.
- A half-built box keeps its customer's choices, and gains any nevers and allergens that have joined their remembered ones since they began it. That happens when they continue it, while its form is open, and as it's ordered if the screen was behind. A must-have that those rule out comes off. Anything that they've unticked in that box stays off, even if they only ticked it by mistake. A form with no choice of theirs in it just follows the remembered ones.
- A half-changed box doesn't gain the remembered ones, but those that are saved for that box on another device. If both changed its nevers or its allergens, saving asks first. "Keep mine" then keeps both changes, and "Use theirs" drops this device's.
- While orders are open, "My boxes" names the day's flavors that are kept out of a box because its customer wasn't offered them. Saving the box again lets them in, even if nothing is changed. The kitchen lists them on each box. They aren't nevers, so they don't carry over, and one that's also a never or a clash isn't listed as kept out.
- An order whose nevers and clashes leave too few unreserved doughnuts to fill it is accepted, after a warning. Customers aren't warned about what others have ruled out, so two who accept only the same scarce flavor can both go short. Later must-haves can take all that an accepted box would accept. Its customer only learns that once the fill is confirmed, and it can be ready for pickup with every space flagged.
- "My boxes" shows the upcoming boxes and the last twelve earlier ones, including any that the shop canceled. It's the only place where a customer learns that a box is short or canceled, since no mail is sent about orders.

### Days
- Several days can take orders at once. A cutoff is set in the shop's time zone, on or before the pickup day, and shown in the reader's. A new time zone leaves each cutoff at the same instant, so it's refused if a day would then take orders after its pickup day.
- A count is at most 9,999, and can't go below what's reserved or already packed. If a tray of must-haves is ruined, staff bake it again or cancel those boxes.
- Staff can close orders early. They can take that back, or set a new cutoff, unless the fill is confirmed or a box is packed.
- If any count has changed since a counts form was opened, before typing began or after, its save is refused once as out of date. So it is if the cutoff has changed since typing began. The refusal gives the new counts or cutoff. What was typed stays, and the other fields have the new values. A count that was changed and changed back is only noticed if the page was following at the time.
- Once orders have closed, saving new counts or a new cutoff asks first. New counts fill the unpacked boxes afresh, and any new cutoff, even an earlier one, drops the fill and opens orders. Declining keeps what was typed. The save is refused if the day closed unnoticed, or if its stage, what's in a box or which boxes are packed is no longer as it was when they were asked. Nothing is asked while orders are open, or if nothing was changed.
- "Post a day" suggests the first day after today that isn't posted. Until something is entered, its date moves on with no message if a colleague posts that day.
- A day can be removed only if it has no orders, counting those that the shop canceled.

### Taking doughnuts off
- Under "By flavor", staff take dropped or sold doughnuts off a day's count, at any stage. Nothing is reopened or filled again, and swaps stay. The kitchen, the menu, later orders and later fills go by the new count.
- The number is a whole one from 1 to the flavor's count, and anything else is refused, saying why. Only spare doughnuts can go: those that aren't a must-have or, once there's a fill, a surprise. While orders are open, that can leave fewer doughnuts than ordered spaces, with no warning.
- If more have gone than were spare, the refusal says how many are. Staff then replace the doughnuts, or first free them by a swap, new counts or canceling a box.
- A flavor that reaches 0 leaves that day's menu. A day has to keep at least one doughnut.
- If two people take some off at once, both count.
- No reason or history is kept, apart from the count that they came off. A slip is put right by editing the counts. If that took a retired flavor to 0, it has to be brought back first.

### The fill
- A surprise, filled or swapped in, has to be a flavor that the customer was offered when they last saved that box: one that was then on that day's menu, or wasn't retired. That goes by when the server takes the save, even if their screen was behind. Any other is kept out, even if that leaves a space flagged, and the advice on clearing a flag allows for that. A box that was last saved before this rule accepts any flavor but its nevers.
- A shortage is shared in proportion to size. Each next doughnut goes to the box with the largest share of its spaces empty, among those that can still be given one, if need be by changing which flavors other boxes get. Must-haves count as filled spaces, and a tie goes to the earlier order. Variety and plenty come after this.
- Variety comes before plenty, so a box gets a scarce flavor sooner than a repeat. Must-haves count toward repeats.
- While they review, staff can swap a surprise for any spare flavor that the customer accepts. New counts fill the unpacked boxes afresh, which undoes swaps. So does canceling a box, if the fresh fill has fewer flagged spaces. During a review with flagged spaces, the dialog that cancels a box warns that swaps may be lost.
- Staff can confirm a fill that has flagged spaces, once they've been asked.
- Staff can reopen a confirmed fill. That hides the unpacked boxes' surprises from customers again, and changes nothing else until they fill again or change the counts. A packed box is never topped up, so undo its packing before reopening. The day's screen says whether a flag needs that, another fill or more doughnuts.

### Packing
- A printed list doesn't show when it was printed, that it's out of date, or which boxes are packed or picked up. "Mark packed" goes by the screen, so print the lists again after a box changes.
- Under "To pack" and "To hand over", the cards close up when a colleague marks one, so a click can land on the next box. Nothing is asked, and Undo puts it right.

### Flavors
- A flavor is never renamed or removed, since nevers go by its name. It can be retired, which keeps it off new menus. A new name is refused if it differs from another only by capitals, spaces, hyphens, quotes or marks that can't be seen.

### Allergens
- A flavor's label says which of these it contains: peanuts, tree nuts, milk, egg, wheat, soy and sesame. Until staff choose, it's unlabeled, and counts as containing all seven. That's how the classics and flavors from before labels start. "None of these" has to be ticked, so unticking a label's last allergen leaves the flavor unlabeled.
- The menu, the order form and Flavors show each label, or that it's missing. The order form says that labels cover ingredients, and that everything shares one kitchen.
- A customer ticks the allergens that a box avoids, and a flavor *clashes* with the box if it contains one. Allergens are changed, kept in half-built boxes and kept private as nevers are, and never turn into nevers. A box from before labels avoids none. My boxes and the packing list, printed too, show what a box avoids.
- The form marks clashing flavors, and ticking an allergen takes them off the must-haves. Saving a box with a clashing must-have is refused, naming the flavor and why, even if nothing was changed.
- Fills, swaps and the advice on flags treat a clashing flavor as a never, going by the labels at that moment.

### Correcting a label
- No order or fill blocks a correction. It applies to every day at once, and moves no doughnut.
- If two people correct one label, both count. An open dialog shows a colleague's correction beside its editor's own, and its save may be stopped once. An allergen only leaves if the person saving saw it on the label and took it off, by unticking it or by "None of these". Unticking their own tick only takes that back, so it stays ticked if a colleague has saved it too.
- Each time that staff save a flavor, they're shown every box for today or later that holds it and clashes with it, by day, number and name. Those that were handed over are marked so. The kitchen doesn't mark those, and their cards only say "Picked up". If the network fails before the list comes, the label may be saved even so, and saving again shows the list.
- A box with a clashing doughnut is *on hold* until nothing in it clashes, unless it's been handed over. It can't be packed or handed over. It can still be canceled, and its packing undone. A hold that comes or goes counts as a change to the box for someone who is about to cancel it, so they have to press again.
- Staff may undo any pickup. If the box clashes, it's then on hold, and that doesn't count as packing it.
- The kitchen counts each day's holds. A held box stands out, with the flavor, the allergen and what would clear it. Held boxes come first until the fill is confirmed, and then have a filter of their own.
- A swap or a fresh fill clears a clashing surprise. A fill can't be confirmed while an unpacked box has one, and until then the day's screen says to clear it, in place of the advice on flags.
- A clashing must-have stays reserved, and doesn't stop the fill or its confirming. The customer can change the box while orders are open. After that, staff cancel it.
- My boxes shows a hold and its cause, and doesn't call the box ready. It goes only by the doughnuts that the customer can see, so a hidden surprise that clashes shows no hold.
- My boxes warns of a clash in a box for today or later that's been handed over, naming the flavor and the allergen. That box still shows as picked up, and isn't on hold.
- That warning and the staff's list go by a box's pickup day, so a box for an earlier day gets neither, even if it was picked up late.
