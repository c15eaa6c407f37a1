# Notes
As in README.md, an order is *flagged* if it can't be served with ten minutes to eat. One that only comes after the time that was asked for is *late*, and isn't flagged. A *press* is one of Start, Mark served, Call off and Put back.

## Open questions
None.

## Rules that always hold
Who may see and do what:
- A **visitor** can only join or sign in. A **passenger** who has a train's code sees its stops, delays and menu, and orders from it. They see, change and cancel only their own orders.
- A **steward** enters trains, stops and menus, records delays, sees every order and works every train's queue. They can order for someone who has no phone, but can't rewrite what a passenger chose. An **admin** is a steward who also gives out roles.
- A steward or admin who is made a passenger can no longer see, change or cancel any order then in their name, whichever release saved it, even one that they placed as a passenger. It counts from then on as taken by a steward, and keeps its place, stage and knock. Giving a passenger that role again takes nothing away.
- Passengers can't see anyone else's compartment or destination, and their form never tells of somebody else's order. All that they learn of other orders comes from their own knocks and refusals.

The queue:
- Each order is one trip, whose trays come with one knock or are flagged together. Trips never overlap, and each has the full time for its trays.
- When two orders clash, one moves earlier, and no further than it has to. An order is only late if the attendant has no free minute before it.
- An order that can no longer be served in time is flagged, to the steward and to its passenger. It never just disappears.
- Placing an order never takes someone else's knock, and the only change to one that may is removing trays. Neither makes someone late when a choice nearer the station would have spared everyone.
- Only one order is in hand at a time. No delay, setting or passenger changes its knock or its trays, and its passenger can't cancel it.
- A held-up press never undoes a newer one. No press wakes anyone over five minutes early unless the steward agreed to at least that much, and no Start or Put back flags another order that they weren't warned of.
- An order that's still to be served is marked in the queue just when another that counts shares its compartment. Neither that mark nor the form's notice ever refuses, merges or moves an order.

The train:
- A delay applies to its stop and to every stop after it. No report or edit leaves the train making up more than half of the timetabled time between two stops, so no stop is expected after one that's further down the line.
- An order's station and trays stay on the train for as long as the order does.

## Other rules
### Trains and delays
- There are no tickets, so anyone who has an account and the boarding code can order, even for a compartment that isn't theirs. The steward sees who ordered, or "Taken by" the steward who did. The attendant signs in as a steward.
- A train has one breakfast and one time zone, and every time is entered and shown by the server's rules for that zone. Stops are on the day of breakfast or the day before, and no two have the same time. A time that comes twice when the clocks go back means the first, and one that's skipped means the minute that they jump.
- A train can't be added for a morning that has passed, and its settings are fixed once that day is over. Changing its date keeps its orders and delays, so if it has either, that's refused once it has reached its last stop, or if it would have by the new date. It's kept until a steward deletes it, which they can't do while anyone still expects a knock.
- A delay is from 0 to 24 hours, and says how far behind the timetable the train is, so 20 minutes and then 30 is 30. It's refused if another has been recorded since the steward's screen was drawn. A stop that's added afterward is as late as the stop before it.
- README.md's guess for a train that makes up time works back from the last stop. It's made after each report, and each change to the stops or settings. Until then, a train that an earlier release saved keeps its times.

### Ordering
- An order has any mix of trays, and one compartment, station, time and note. Its time is 15 minutes to 3 hours before the station, and the page offers six choices from 20 minutes to 2 hours. The form says when we'll aim to knock, "or earlier if we're busy". A half-filled first order stays on the device until it's placed or discarded, or its passenger signs out.
- A passenger may have four trays on a train, not counting any that were called off. That only stops a new or larger order, and a steward has no limit. A passenger who could have more is offered adding to each order that's waiting for its knock, and after those a separate order. A flagged order has no time for more, so it only offers Change and Cancel.
- Until an order is started, whoever ordered can change or cancel it, and it may keep the sold-out trays that it has. It keeps its place among the orders, so if the attendant falls behind, someone who chose that station first can be the one who's flagged.
- An order is refused for its timing in just two cases. The refusal says nothing of other orders, and leaves the form filled in. One that's taken may still make others early, and leave the attendant no time to spare.
  - A new order, a change of station or a change that leaves more trays is refused unless it would have a knock, and every order that has one would keep it. The refusal gives the most trays that would pass that test, if any would. No other change has to pass it. So removing trays may take someone's knock, even along with a new time, and a flagged order may get a knock that way with more trays than a refusal named.
  - Any of those, or a change of time, is refused if it would leave someone else's knock later than both the one that they had and the time that they asked for, and one of the six choices nearer the station would do that to nobody. The refusal names the longest such choice. A passenger may make their own orders late, but each order that a steward takes counts as a different person's.
- A passenger's own knock or refusal can hint at where somebody gets off. By ordering and cancelling, they can find when the attendant is busy, and a delay from Buffalo that ends their clash shows that somebody gets off there or beyond. The app never says who, or which compartment, but on a near-empty train they could guess.

### The queue
- A trip takes the minutes per tray, plus the minutes for each extra tray after the first, and ends at its knock. The extra minutes are from 0 to 30, and 2 unless the steward changes them.
- When there isn't time for every order, the earlier ones are served, even if later ones would have fed more people. A flagged order waits for the steward to start it anyway or call it off, and rejoins the queue by itself if there comes to be time for it. A delay, a cancelled or smaller order, Call off, Mark served or a change of settings may let it back in at the cost of a later order's knock, and none of those warns of that or is refused for it.
- A press acts on a whole order, which is one line in the queue. "Still to make" and the count of those that can't be served go by trays. Start fixes the knock at the trip's length from then, even if that's sooner than was planned. Put back has a started, served or called-off order follow the train again in its old place, even if its passenger then has over four trays.
- A press is judged when it arrives, against what the screen showed when it was made, before any question. One that's refused changes nothing, and the steward is told that something has changed, or asked to look again.
  - Another press on that order that the screen hadn't shown stops any press, even if the order is back as it was.
  - A change to anything that was chosen stops the next Start or Call off, even once the screen shows it.
  - A delay that the screen already showed stops nothing. A later one stops Start or Call off if the order's knock has moved, even if that's all that has, as when a delay further down the line ends a clash. So does any change in its wanted time, or in whether it's flagged. Put back is stopped if the order in hand has since gained or lost its time to eat.
  - The page asks before a Start that's over five minutes sooner than the order's knock, or for a flagged order than the time that was asked for. It's stopped if on arrival it's over five minutes early, and more than the steward agreed to.
  - The page asks before a Start or Put back that would flag another order, and names each compartment that would lose its knock. It's stopped if on arrival it would flag an order that wasn't named.
- Each order's buttons show whole, with no sideways scrolling, at any width from 390 up. Long names wrap, and where the waiting list has too little room for its columns, each order becomes a card.
- The timeline draws each trip to its length by the current settings, even the one in hand. On a wide screen all of it fits in its card, however narrow that makes the trips, and on a narrow one it scrolls. A trip's compartment is left out if it doesn't fit whole.

### Shared compartments
- Two compartments match if they differ only in ordinary spaces, or in the case of the letters A to Z. So "12 a" matches "12A", but "07" doesn't match "7", and a tab or a no-break space isn't ignored. Every order on the train *counts* unless it's cancelled or called off, so a served one does.
- Each order form has a notice under the compartment, with a line for each matching order that counts and that the person may see, apart from the one being changed. A line spells the compartment as its order does, gives the trays and station, and ends with the knock, "can't be served in time" or when it was served. It follows the typing and the queue, and ordering takes no extra press.
- The mark, such as "2 orders for this compartment", is on the next trip's card, even once that's in hand, and in the waiting and flagged lists. Its number includes the order itself.
