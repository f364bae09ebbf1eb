# Notes

## Open questions
The brief leaves these open. Each says what the app does today.
- **Should the shop take more boxes than it has doughnuts for?** It doesn't. An order is refused once the day's boxes would hold more than the day's doughnuts. A space can still go unfilled, because of nevers or because staff lower a count.
- **Who goes short when there isn't enough?** The shortage is spread as evenly as the nevers allow, and the latest orders go short first.
- **May a flavor that's added after an order go in that box?** Yes, unless it was ruled out. Customers can rule out any of the shop's flavors, even one that isn't on that day's menu, but not one that didn't exist when they last saved their order.
- **Is there money in it?** No. The shop's notice can give prices, and customers pay at the counter.

## Rules that always hold
### Boxes
1. A box never contains a flavor that its customer ruled out.
2. A box has all of its must-haves, and never more doughnuts than it has spaces.
3. Must-haves are reserved when the order is accepted. No other order, no surprise and no change to the day's counts can take them, since a day's boxes never hold more of a flavor than the shop is making.
4. Every space that isn't filled is flagged, and the fill leaves as few as it can.
5. The fill avoids repeats within a box where it can, and otherwise takes from the flavors with the most left.
6. Nobody places or changes an order after the cutoff, and only its customer can change what it asks for.
7. Nothing is packed until staff have confirmed the fill. A box doesn't change while its fill is confirmed, or once it's packed.

### People
- **A visitor** sees the menus that are taking orders, and how many of each flavor are left.
- **A customer** also orders boxes, and changes or cancels their own until the cutoff. They see nobody else's, and see their own surprises only once staff have confirmed them.
- **Staff** also keep the list of flavors, post each day's counts, see every box, review and confirm the fill, pack, hand over, and cancel an order with a reason. They can invite and disable customers.
- **An admin** also sets the shop's name, notice and time zone, and gives out roles.
