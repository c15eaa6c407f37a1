# Notes

## Open questions
None.

## Rules that always hold
Who may see and do what:
- A **visitor** can only join or sign in.
- A **passenger** who has a train's code sees its stops, delays and menu, and orders from it. They see, change and cancel only their own orders.
- A **steward** enters trains, stops and menus, records delays, sees every order and works the queue. They can invite and disable passengers. They can order for someone who has no phone, but can't rewrite what a passenger chose. If they're made a passenger, they can no longer see, change or cancel any order from before then, whichever release saved it.
- An **admin** is a steward who also gives out roles.

The queue:
- Passengers can't see anyone else's compartment or destination. All that they learn of other orders comes from their own knocks and refusals.
- A passenger's form never tells of somebody else's order, even for the same compartment.
- An order's trays come with one knock, or are flagged together. None is left behind.
- The attendant's trips never overlap, and each has the full time for its trays.
- When two orders clash, one moves earlier, and no further than it has to.
- An order is only late if the attendant has no free minute before it.
- An order that can no longer be served in time is flagged, to the steward and to its passenger. It never just disappears.
- Removing trays is the only change to an order that may take someone else's knock, and placing one never does. Nor does a new or larger order, or a new time or station, make someone late when a choice nearer the station would have spared everyone.
- No start wakes anyone over five minutes early, unless the steward agreed to at least that much.
- A held-up press never undoes a newer one.
- Starting an order or putting one back never flags another that the steward wasn't warned of.
- Neither the notice of another order for a compartment nor the queue's mark ever refuses, merges or moves an order.
- In the queue, an order that's still to be served is marked just when another order that counts shares its compartment.
- A delay applies to its stop and to every stop after it.
- No stop is expected after one that's further down the line, and no report or edit leaves the train making up more than half of the timetabled time between two stops.
- Once an order is started, no delay, setting or passenger changes its knock or its trays. Nor can its passenger cancel it.
- An order's station and trays stay on the train for as long as the order does.

## Other rules
- Anyone who has an account and a train's boarding code is a passenger on it. There are no tickets to check against, so they could name a compartment that isn't theirs. The steward sees who ordered, or "Taken by" the steward who did.
- A steward or admin who is made a passenger loses every order then in their name, even one that they placed as a passenger. It counts from then on as taken by a steward, and keeps its place, stage and knock. Giving a passenger that role again takes nothing away.
- Every steward can work every train, and the attendant signs in as a steward.
- A passenger's own knock or refusal can hint at where somebody gets off. By ordering and cancelling, they can find when the attendant is busy, and a delay from Buffalo that ends their clash shows that somebody gets off there or beyond. The app never says who, or which compartment, but on a near-empty train they could guess.
- A train has one time zone, in which all of its times are entered and shown, and one breakfast. A second morning is a second train. Every time on the page, the form's included, goes by the server's rules for that zone, whatever the browser's are.
- A train can't be added for a morning that has passed, and its settings are fixed once that day is over.
- Changing a train's date keeps its orders and delays. So if it has either, that's refused once it has reached its last stop, or if it would have by the new date.
- Stops are on the day of breakfast or the day before, and no two have the same time. When the clocks go back, a time that comes twice means the first. When they go forward, a time that's skipped means the minute that they jump.
- There are two flags. An order is *late* if it will come after the time that was asked for. It *can't make the stop* if it would leave less than ten minutes to eat.
- Of two orders that clash, the one that's wanted sooner moves earlier. If both are wanted at the same time, the later order does. That order of serving bends when someone would otherwise miss their stop.
- When there isn't time for every order, the earlier ones are served, even if later ones would have fed more people. An order that doesn't wholly fit is flagged whole, and takes up none of the attendant's time.
- Each order is one trip, even if another names the same compartment. A trip takes the minutes per tray, plus the minutes for each extra tray after the first, and ends at its knock. The extra minutes are from 0 to 30, and 2 unless the steward changes them.
- Two compartments match if they differ only in spaces, or in the case of the letters A to Z. So "12 a" matches "12A", but "07" doesn't match "7". Only the ordinary space is ignored, and not a tab or a no-break space. Every order on the train *counts* unless it's cancelled or called off, so a served one does.
- Each order form has a notice under the compartment, with a line for each matching order that counts and that the person may see, apart from the one being changed. A line spells the compartment as its order does, gives the trays and station, and ends with the knock, "can't be served in time" or when it was served. It follows the typing and the queue, and ordering takes no extra press.
- The mark, such as "2 orders for this compartment", is on the next trip's card, even once that's in hand, and in the waiting and flagged lists. Its number includes the order itself.
- The form says when we'll aim to knock, "or earlier if we're busy".
- A delay, a cancelled or smaller order, Call off, Mark served or a change of settings may let an older flagged order back in, even if a later one then loses its knock. None of those warns of it, or is refused for it.
- A delay is from 0 to 24 hours, and says how far behind the timetable the train is. So 20 minutes and then 30 is 30, and 0 is back on time.
- Working back from the last stop, one whose delay is above the next one's by more than half of the timetabled time between them takes the next one's delay. Any other keeps its own. That's done after each report, and each change to the train's stops or settings. Until then, a train that an earlier release saved keeps its times.
- A delay is refused if another has been recorded since the steward's screen was drawn.
- A stop that's added after a delay is as late as the stop before it.
- An order is for one to four trays in any mix, with one compartment, station, time and note. Its time is 15 minutes to 3 hours before the station, and the page offers six choices from 20 minutes to 2 hours. An order that an earlier release saved has one tray.
- A passenger may have four trays on a train across their orders, not counting any that were called off. That only stops a new or larger order. A steward may take any number of orders.
- A passenger who could have more trays is offered adding to each order that's waiting for its knock, and after those a separate order. A flagged order has no time for more, so it only offers Change and Cancel.
- A passenger's half-filled first order stays on their device until they place it, discard it or sign out.
- Until an order is started, whoever ordered can add, swap or remove trays. Swapping or removing them, with the same station and time, is never refused for lack of time or for making someone late.
- A change that both removes trays and picks another time, with the same station, is never refused for lack of time, and may take someone's knock, as the removal alone could. The new time is still judged for making others late. With another station, it's judged as any move is, so it takes nobody's knock.
- A new order, a change of station or a change that leaves more trays is refused unless the order would have a knock, and every order that has one would keep it. One that's already flagged doesn't count against it. If there would be time for fewer trays, the refusal gives the largest such number, and the form stays filled in. An order that's taken may still make others early, and leave the attendant no time to spare.
- The number in that refusal is the most trays that would have a knock and cost nobody theirs. So a passenger whose order is flagged may be told a lower number than they could get by only removing trays.
- An order *makes someone late* if it leaves their knock later than both the one that they had and the time that they asked for. A new or larger order, or a change of time or station, that makes someone else late is refused if one of the page's six choices is nearer its station and would make nobody else late. The refusal names the longest such choice, says nothing of other orders, and leaves the form filled in. If there's no such choice, the order is taken.
- A passenger may make their own orders late, but each order that a steward takes counts as a different person's.
- A changed order keeps its old place among the orders. So if the attendant then falls behind, someone who chose that station first can be the one who's flagged.
- An order may keep the sold-out trays that it has, but gain none.
- Start, Mark served, Call off and Put back act on a whole order, which is one line in the queue. "Still to make" and the count of those that can't be served go by trays.
- Starting an order fixes its knock at its own trip's length from then, even if that's sooner than was planned. The page asks first if it's over five minutes sooner than its knock, or for a flagged order than the time that was asked for. That's measured again when the press arrives. If it's then over five minutes, and more than the steward agreed to, it's refused, and they're asked to look again. Only one order can be in hand at a time.
- Each order's buttons in the queue show whole, with no sideways scrolling, at any width from 390 up. Long names wrap, and where the waiting list has too little room for its columns, each order becomes a card.
- The timeline draws each trip to its length by the current settings, even the one in hand. On a wide screen all of it fits in its card, however narrow that makes the trips, and on a narrow one it scrolls. A trip's compartment is left out if it doesn't fit whole.
- Start, Mark served, Call off or Put back is refused if another press on that order has been saved that the screen hadn't shown when it was pressed, even if the order is back as it was. That changes nothing, and asks the steward to look again.
- A delay that the screen already shows stops no press. Start or Call off is refused if the order's wanted time, or whether it can make its stop, isn't what the screen showed at the press, before any question. It's also refused if a delay has been recorded since and the knock has moved, as when a delay further down the line ends a clash. Put back is refused if the order in hand has gained or lost its time to eat since the press.
- A change to the trays, or to anything else that was chosen, stops the next Start or Call off of that order, even once the screen shows it.
- Every start button and Put back asks first if it would flag another order, and names each compartment that would lose its knock. If by the time the press arrives it would flag an order that the steward wasn't told of, it's refused, and they're asked to look again.
- A flagged order waits for the steward, who can start it anyway or call it off. It rejoins the queue by itself if there comes to be time for it.
- A steward can put back an order that was started, served or called off by mistake. It then follows the train again, in its old place. Once they've confirmed it, that can leave a later order flagged. It can also give its passenger more than four trays.
- A train and its orders are kept until a steward deletes it, which they can't do while anyone still expects a knock.
