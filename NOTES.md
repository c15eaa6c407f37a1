# Notes

## Open questions
This says what the app does for now.
- **Should Mark served warn too?** It doesn't, though finishing early can give an older flagged tray a later order's turn, as a delay can. Say that the tray in hand is due at 05:06, an older order that needs a knock by 05:09 is flagged, and a newer one that needs it by 05:12 has 05:12. Marking the tray served at 05:02 gives the older one 05:08, and flags the newer. Changing the kitchen's opening time or the minutes per tray doesn't warn either.

## Rules that always hold
Who may see and do what:
- A **visitor** can only join or sign in.
- A **passenger** who has a train's code sees its stops, delays and menu, and orders from it. They see, change and cancel only their own orders.
- A **steward** enters trains, stops and menus, records delays, sees every order and works the queue. They can invite and disable passengers. They can order for someone who has no phone, but can't rewrite what a passenger chose. If they're made a passenger, they can no longer see or change anything that they ordered as a steward, even their own breakfast. Those trays stay in the queue.
- An **admin** is a steward who also gives out roles.

The queue:
- Passengers can't see anyone else's compartment or destination. All that they learn of other orders comes from their own knocks and refusals.
- The attendant is never given two trays at once.
- When two trays clash, one moves earlier, and no further than it has to.
- A tray is only late if the attendant has no free minute before it.
- A tray that can no longer be served in time is flagged, to the steward and to its passenger. It never just disappears.
- Placing or changing an order never takes away anyone else's knock, nor makes them late when a choice nearer the station would have spared everyone.
- Starting a tray or putting one back never flags another that the steward wasn't warned of.
- A delay applies to its stop and to every stop after it.
- No stop is expected after one that's further down the line, and no report or edit leaves the train making up more than half of the timetabled time between two stops.
- A delay never moves a tray that has been started. Nor can its passenger change or cancel it.
- An order's station and tray stay on the train for as long as the order does.

## Other rules
- Anyone who has an account and a train's boarding code is a passenger on it. There are no tickets to check against, so they could name a compartment that isn't theirs. The steward sees who ordered.
- Every steward can work every train, and the attendant signs in as a steward.
- A passenger's own knock or refusal can hint at where somebody gets off. By ordering and cancelling, they can find when the attendant is busy, and a delay from Buffalo that ends their clash shows that somebody gets off there or beyond. The app never says who, or which compartment, but on a near-empty train they could guess.
- A train has one time zone, in which all of its times are entered and shown, and one breakfast. A second morning is a second train.
- A train can't be added for a morning that has passed, and its settings are fixed once that day is over.
- Changing a train's date keeps its orders and delays. So if it has either, that's refused once it has reached its last stop, or if it would have by the new date.
- Stops are on the day of breakfast or the day before, and no two have the same time. When the clocks go back, a time that comes twice means the first. When they go forward, a time that's skipped means the minute that they jump.
- There are two flags. A tray is *late* if it will come after the time that was asked for. It *can't make the stop* if it would leave less than ten minutes to eat.
- Of two trays that clash, the one that's wanted sooner moves earlier. If both are wanted at the same time, the later order does. That order of serving bends when someone would otherwise miss their stop.
- When there isn't time for every tray, the earlier orders are served. A tray that can't make its stop takes up none of the attendant's time.
- A delay is from 0 to 24 hours, and says how far behind the timetable the train is. So 20 minutes and then 30 is 30, and 0 is back on time.
- Working back from the last stop, one whose delay is above the next one's by more than half of the timetabled time between them takes the next one's delay. Any other keeps its own. That's done after each report, and each change to the train's stops or settings. Until then, a train that an earlier release saved keeps its times.
- A delay is refused if another has been recorded since the steward's screen was drawn.
- A stop that's added after a delay is as late as the stop before it.
- An order is for one tray, 15 minutes to 3 hours before the station, and the page offers six choices from 20 minutes to 2 hours. A passenger may have four on a train, not counting any that were called off.
- A new order or a change of station is refused unless it would have a knock, and every tray that has one would keep it. A tray that's already flagged doesn't count against it. It may still make others early, and leave the attendant no time to spare.
- An order *makes someone late* if it leaves their knock later than both the one that they had and the time that they asked for. A new order, or a change of time or station, that makes someone else late is refused if one of the page's six choices is nearer its station and would make nobody else late. The refusal names the longest such choice, says nothing of other orders, and leaves the form filled in. If there's no such choice, the order is taken.
- A passenger may make their own trays late, but each order that a steward takes counts as a different person's.
- A changed order keeps its old place among the orders. So if the attendant then falls behind, someone who chose that station first can be the one who's flagged.
- Marking a tray sold out stops new orders for it, and keeps those that have been taken.
- Starting a tray fixes its knock at one tray's time from then, even if that's sooner than was planned. The page asks first if it's over five minutes sooner than its knock, or for a flagged tray than the time that was asked for. Only one tray can be in hand at a time.
- Starting a tray or calling it off is refused if its order, its wanted time or whether it can make its stop has changed since the steward's screen was drawn.
- Every start button and Put back asks first if it would flag another tray, and names each compartment that would lose its knock. If by the time the press arrives it would flag a tray that the steward wasn't told of, it's refused, and they're asked to look again.
- A flagged tray waits for the steward, who can start it anyway or call it off. It rejoins the queue by itself if a delay makes time for it, even if that takes a later order's turn.
- A steward can put back a tray that was started, served or called off by mistake. It then follows the train again, in its old place. Once they've confirmed it, that can leave a later order flagged. It can also give its passenger a fifth tray.
- A train and its orders are kept until a steward deletes it, which they can't do while anyone still expects a knock.
