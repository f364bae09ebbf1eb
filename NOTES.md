# Notes
These rules use the words that [README.md](README.md) explains.

## Rules that always hold
1. A box never contains a flavor that its customer ruled out. A surprise is always a flavor that they could have ruled out, and didn't.
2. A box has all of its must-haves, and never more doughnuts than it has spaces.
3. Must-haves are reserved when the order is accepted. No other order, no surprise and no change to the day's counts can take them, since a day's boxes never hold more of a flavor than the shop is making.
4. Every space that isn't filled is flagged, and each fill leaves as few as it can.
5. The fill avoids repeats within a box where it can, and otherwise takes from the flavors with the most left.
6. Nobody places or changes an order after the cutoff, and only its customer can change what it asks for.
7. Nothing is packed until staff have confirmed the fill. A box doesn't change while its fill is confirmed, or once it's packed.
8. A box only goes if its customer withdraws it while orders are open, or staff cancel it with a reason before it's picked up. That reason is never changed or removed.
9. Every day is filled at its cutoff, whatever was ordered.
10. Saving counts or a cutoff never undoes a fill or a swap unless the person saving agreed to that.
11. No order, fill or swap puts a flavor in a box that it clashes with. Only correcting a label can leave a box holding one.
12. A box is never packed or handed over while something in it clashes.
13. Changing a label never changes what's in a box, or what's reserved.
14. Taking doughnuts off never changes what's in a box, the day's stage, or what "Post a day" suggests.
15. Each doughnut that's taken off is counted just once, even if two people take some off at once, and no form puts it back unnoticed.
16. Nobody loses an allergen from a half-built box or a label without removing it themselves.
17. Each role can do only what's listed for it:
    - **A visitor** sees the menus that are taking orders, and how many of each flavor are left.
    - **A customer** also orders boxes, and changes or cancels their own until the cutoff. They see nobody else's, and see their own surprises only once staff have confirmed them.
    - **Staff** also keep the list of flavors and their labels, post each day's counts, take doughnuts off them, see every box, review and confirm the fill, pack, hand over, and cancel an order with a reason. They can invite and disable customers.
    - **An admin** also sets the shop's name, notice and time zone, and gives out roles.

## Other rules
### Ordering
- A box is a dozen or a half dozen. A day takes 500 boxes, and stops sooner once its doughnuts are spoken for.
- A customer can have six boxes for one day, which is the only guard against no-shows. A disabled account keeps its boxes, for staff to cancel one at a time.
- Staff have no limit of their own, so that they can take orders by phone. Such an order belongs to whoever took it, even if they stop being staff. Other staff can cancel it and order again.
- An accepted box can still go short, because of nevers, clashes, kept-out flavors, a lowered count or other people's boxes. The form warns, but accepts the order, if its own nevers and clashes leave too few unreserved doughnuts. It doesn't warn of what others have ruled out. Later must-haves can take all that a box accepts, so one can be ready for pickup with every space flagged.
- "My boxes" shows the upcoming boxes and the last twelve earlier ones, including any that the shop canceled. No mail is sent about orders, so only there does a customer learn that a box is canceled or, once the fill is confirmed, that it's short.

### Remembered choices and half-built boxes
- A customer's new order starts with their *remembered* nevers and allergens. Those are the ones that they last set, by ordering or by changing a box's, even if that box has since been canceled. The nevers and the allergens are remembered separately. Changing an older box's replaces the remembered ones with that box's, even if one is only added. Staff's orders start with neither.
- A box that's half built, or half changed, keeps its customer's choices on the device for that account until it's saved or discarded. It reserves nothing. It also gains nevers and allergens, apart from any that they've unticked in that box, even after ticking one by mistake. A must-have comes off if one that's gained rules it out.
  - A new box gains those that have joined the remembered ones since it was begun. That happens when it's continued, while its form is open, and as it's ordered if the screen was behind. A form with no choice in it yet just follows the remembered ones.
  - A box that's being changed gains only those that are saved for it on another device. If both devices changed its nevers or its allergens, saving asks first. "Keep mine" then keeps both changes, and "Use theirs" drops this device's.

### Days
- Several days can take orders at once. A cutoff is set in the shop's time zone, on or before the pickup day, and shown in the reader's. A new time zone leaves each cutoff at the same instant, so it's refused if a day would then take orders after its pickup day.
- Until something is entered in "Post a day", its date moves on with no message if a colleague posts that day.
- A count is at most 9,999, and can't go below what's reserved or already packed. If a tray of must-haves is ruined, staff bake it again or cancel those boxes.
- Staff can close orders early. They can take that back, or set a new cutoff, unless the fill is confirmed or a box is packed.
- Once orders have closed, new counts fill the unpacked boxes afresh, and any new cutoff, even an earlier one, drops the fill and opens orders. So saving either asks first, and declining keeps what was typed. Nothing is asked while orders are open, or if nothing was changed.
- A counts form that's out of date is refused once, and keeps what was typed. That happens in two ways:
  - Any count has changed since the form was opened, or the cutoff has since typing began. The refusal gives the new values, and the fields that weren't typed in show them. A count that was changed and changed back is only noticed if the page was following at the time.
  - The day closed unnoticed, or its stage, what's in a box or which boxes are packed has changed since the question was asked.
- A day can be removed only if it has no orders, counting those that the shop canceled.

### Taking doughnuts off
- The number is a whole one from 1 to the flavor's count, and anything else is refused, saying why. The kitchen, the menu, later orders and later fills go by the new count. A flavor that reaches 0 leaves that day's menu, but a day has to keep at least one doughnut.
- Only spare doughnuts can go: those that aren't a must-have or, once there's a fill, a surprise. While orders are open, that can leave fewer doughnuts than ordered spaces, with no warning. If more have gone than were spare, the refusal says how many are. Staff then replace the doughnuts, or first free them by a swap, new counts or canceling a box.
- No reason or history is kept, apart from the count that they came off. A slip is put right by editing the counts. If it took a retired flavor to 0, that has to be brought back first.

### The fill
- A customer is offered the flavors that are on that day's menu, or aren't retired, when the server takes their latest save of the box, even if their screen was behind. Any other is kept out of that box's fills and swaps, even if that leaves a space flagged. Saving the box again lets it in, even if nothing is changed.
- The kitchen lists each box's kept-out flavors, and so does "My boxes" while orders are open. They aren't nevers, so they aren't remembered, and one that's also a never or a clash isn't listed.
- A shortage is shared in proportion to size. Each next doughnut goes to the box with the largest share of its spaces empty, among those that can still be given one, if need be by changing which flavors other boxes get. Must-haves count as filled spaces, and a tie goes to the earlier order.
- Variety comes after that, and plenty last, so a box gets a scarce flavor sooner than a repeat. Must-haves count toward repeats.
- While they review, staff can swap a surprise for any spare flavor that the customer accepts. A fresh fill undoes swaps. Canceling a box makes one if that would leave fewer flagged spaces, so during a review with flagged spaces its dialog warns that swaps may be lost.
- The day's screen says whether a flag needs another fill, more doughnuts or a box unpacked, allowing for clashes and kept-out flavors. Staff can confirm a fill that has flagged spaces, once they've been asked.
- Staff can reopen a confirmed fill. That hides the unpacked boxes' surprises from customers again, and changes nothing else until they fill again or change the counts. A packed box is never topped up, so undo its packing before reopening.

### Packing
- A printed list doesn't show when it was printed, that it's out of date, or which boxes are packed or picked up. "Mark packed" goes by the screen, so print the lists again after a box changes.
- Under "To pack" and "To hand over", the cards close up when a colleague marks one, so a click can land on the next box. Nothing is asked, and Undo puts it right.

### Flavors and their labels
- A flavor is never renamed or removed, since nevers go by its name. It can be retired, which keeps it off new menus. A new name is refused if it differs from another only by capitals, spaces, hyphens, quotes or marks that can't be seen.
- A label says which of these a flavor contains: peanuts, tree nuts, milk, egg, wheat, soy and sesame. "None of these" has to be ticked, so unticking a label's last allergen leaves the flavor unlabeled.
- The menu, the order form and Flavors show each label, or that it's missing. The order form says that labels cover ingredients, and that everything shares one kitchen.
- No order or fill blocks a correction to a label, and it applies to every day at once.
- If two people correct one label, both count. An open dialog shows a colleague's correction beside its editor's own. Its save may be stopped once, and again if another correction lands after that. An allergen only leaves if the person saving saw it on the label and removed it, by unticking it or by "None of these". Unticking their own tick only takes that back, so it stays ticked if a colleague has saved it too.

### Clashes and holds
- What a box avoids is as private as its nevers, and never turns into nevers. "My boxes" and the packing list, printed too, show it.
- Fills and swaps treat a clashing flavor as a never, going by the labels at that moment. The order form marks clashing flavors, and ticking an allergen drops them from the must-haves. Saving a box with a clashing must-have is refused, naming the flavor and why, even if nothing was changed.
- A box with a clashing doughnut is on hold until nothing in it clashes, unless it's been handed over. It can still be canceled, and its packing undone. If a hold comes or goes while someone is about to cancel the box, they have to press again.
  - A clashing surprise is cleared by a swap or a fresh fill. A fill can't be confirmed while an unpacked box has one, and until then the day's screen says to clear it, in place of the advice on flags.
  - A clashing must-have stays reserved, and doesn't stop the fill or its confirming. The customer can change the box while orders are open. After that, staff cancel it.
  - The kitchen counts each day's holds. A held box stands out, with the flavor, the allergen and what would clear it. Held boxes come first until the fill is confirmed, and then have a filter of their own.
  - "My boxes" shows a hold and its cause, and doesn't call the box ready. It goes only by the doughnuts that the customer can see, so a hidden surprise that clashes shows no hold.
- A box that clashes after it's been handed over still shows as picked up. "My boxes" warns of it, naming the flavor and the allergen, but its card in the kitchen doesn't. Staff may undo any pickup, which doesn't count as packing, and such a box is then on hold.
- Each time that staff save a flavor, they're shown every box that holds it and clashes with it, by day, number and name. Those that were handed over are marked so. If the network fails before the list comes, the label may be saved even so, and saving again shows the list.
- That list and the warning in "My boxes" cover only boxes for today or later. A box for an earlier day gets neither, even if it was picked up late.

### Saves that are in doubt
- After "This may or may not have been saved", pressing again in the same dialog counts once. What's entered or agreed in a freshly opened dialog is a new change. That may be stopped once, and is never passed off as saved.
- With no dialog, as with "Mark packed", the same press again is taken for another try. So if a colleague has undone the one that was in doubt, it takes three presses to pack the box. The first is refused as out of date, the second is taken for that other try and changes nothing, and the third works.

### Data from earlier releases
- A box that was last saved before offers were recorded has no kept-out flavors.
- A flavor from before labels is unlabeled, and a box from then avoids no allergens.
