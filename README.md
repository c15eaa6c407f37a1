# Breakfast Before Your Stop

Sleeper train passengers order breakfast for a time before their own station, and see when to expect the knock. An order has one to four trays, which come together. The dining car gets a queue that's spaced for one attendant, rearranges itself when the steward records a delay, and flags any order that can't be served in time. It also marks orders that share a compartment, and the order form points out one that's already there: anyone's to a steward, and only their own to a passenger. NOTES.md has the rules.

When a train makes up time, the app can't know when it reaches the stops in between. If a stop's delay would mean making up more than half of the timetabled time to the next, it takes the next one's delay. That's a guess, and can wake people too soon.

## Trying it
It's written in Stet, and needs Node 22.15 or later for these.

    ADMIN_EMAIL=you@example.com ADMIN_PASSWORD=a-long-password stet run --watch
    stet prove && stet test --scripts

1. Sign in at http://127.0.0.1:8081, open **Dining car**, and add a train or try the sample.
2. In another browser, create a passenger's account. The code that would be mailed is printed. Enter the train's boarding code, and order.
3. As the steward, **Record a delay**, and watch the passenger's knock move.

The server also starts with no settings, but then has no admin. Admins make stewards under **People**, and can demote or disable each other. Stewards can invite and disable passengers. Nothing is pushed to a phone, so times update only while the page is open.

## What's proved
Here an order is *flagged* if it can't be served with ten minutes to eat. One that's only late isn't.

In each list of orders that the server sends to a passenger or a steward:
- A passenger gets each of their own orders on the train once. They get nobody else's, nor any that counts as taken by a steward. A steward's queue has everyone's, by the time of their knock.
- Each order has all of its trays, its station, and one knock or flag for them all. That goes by its own stop's time and delay.
- An order that has been started keeps its time, and is flagged if that leaves too little to eat.
- Each waiting order either has a knock that leaves ten minutes to eat, or is flagged. It's marked early or late just when it is.
- Each waiting order's trip has the minutes per tray, plus the extra minutes for each tray after the first. None overlaps another or the one in hand, or is due to start in the past or before the kitchen opens.
- An order is only early if the attendant has no break from then until the time that was asked for, and only late if they have no free minute before it.
- Orders come in the order that they're wanted, unless one would then miss its stop. In a tie, the one that was placed later comes first.
- A waiting order is flagged just when there isn't time for both its trip and those of the orders placed before it that still have a knock to come. Served and called-off orders take no time, and nor does a waiting one that's flagged.

When someone places or changes an order:
- A new order, a change of station or an extra tray is only saved if the order gets a knock and nobody loses theirs. Saving it changes nobody else's choice.
- A refusal for lack of time is only given when that can't be done. If fewer trays would fit, it has the largest such number.
- A new or larger order, or a new time or station, is refused if it would make someone else late and one of the six choices nearer the station wouldn't. The refusal has the longest such choice. If there's none, it isn't refused for that.
- Removing trays is the only change to an order that can take someone else's knock.
- No order is placed with a sold-out tray, or changed to have more of one.

Those rules are about the minute when the order is saved, so a knock isn't promised for good. A later order can move it. It can be lost if the attendant falls behind or the train makes up time. It can also go to an older flagged order, if a delay, a cancellation or anything else leaves time for that one. The refusals' wording, and that a good order is accepted, are only tested.

When a steward works the queue:
- Starting an order fixes its knock at a full trip from then, for the trays that the steward saw. That the order still has those trays is checked on every call, and not proved.
- No start is saved whose knock is over five minutes early, unless the press says that the steward agreed to at least that much. That goes by the knock that the order has when the press arrives, or if it's flagged, by the time that was asked for. That the page sends just the minutes that it asked about is only tested.
- Start, Mark served, Call off and Put back are only saved if they have the order's current count of presses, and each raises it. So none is saved after a newer one. That the page sends the count that it showed is only tested.
- Starting an order or putting one back flags no other order, apart from those that the page says it warned of. It can still make others late. Working out the warning, and showing it, is only tested.
- Recording a delay sets it at its stop and at each later one, and changes no order's choice or started time. An earlier stop keeps its own delay, unless the train would have to make up more than half of the timetabled time to the next stop. Then it takes that stop's.

When orders share a compartment:
- An order that's still to be served gets a mark just when another that isn't called off has a matching compartment. Its number counts all such orders, itself included.
- The form's notice picks just the orders that match what's typed, apart from any that's called off or being changed.
- Both are proved for whatever list of orders the page searches. That it searches the right list, and draws what it finds, is only tested.

Whatever anyone asks the server to save:
- A started order can't be given another time or other trays, rewritten or removed, even by a change to its train. A steward can still put it back in the queue.
- Only a steward can change a train, start or finish an order, or touch an order that a steward took.
- Nobody can make or alter someone else's choice, or remove their order without its train.
- An order's stage never changes without its count of presses rising, and that never falls.
- An order that counts as taken by a steward always will. Any other only comes to when its owner is made a passenger.

Taking a former steward's orders marks each one in their name as taken by a steward, and changes nothing else about any order. That it's done whenever someone is made a passenger is checked on every save.

An order only refers to its trays and its stop. So a steward who edits one of those changes it for everyone who chose it, even in an order that has been started.

No knock or flag depends on anyone's compartment. The compiler also checks that only the store's rules and three functions in src/access.stet can open a saved compartment or station. Beyond the lists above, that no reply gives one away is only tested.

The proofs take Stet's store and sign-in on trust, and say nothing of a call that panics.

## What's checked on every save
These are checked as the server runs, and not proved: a train has only one order in hand, an order has one to four trays, its station and trays are on its train, whoever is made a passenger keeps no earlier order, and no change to a train's stops, delays or settings has it make up more than half of the time between two stops, which also keeps them in order.

## What's only tested
- Turning a time on the train's clock into an instant, in its time zone, and an instant into the label that's shown. The claims use the same conversion as the code. The form labels its own times by offsets that the server sends, which are compared with the server's labels in every zone. The compiler checks that the page asks the browser for no offset, except to find the reader's own date.
- That the store lists a train's orders in the order that they were placed, and that a changed order keeps its place. The proofs about earlier orders and moves rest on that, and on the next query showing the forecast by which an order was judged. Generated mornings on the server are compared with a plain list of orders, knock by knock.
- That a valid order, change or press of a button is accepted, as swapping or removing trays is, that the queries answer, and the limit of four trays for a passenger. The same mornings try these.
- That each start button and Put back names just the compartments that would lose their knocks. The warnings are compared with whole forecasts, on every press of thousands of small trains.
- That adding or correcting a stop, or changing a train's date or zone, gives each stop just the right delay. They use the same proved function as a report does.
- That a train which has arrived can't carry its orders or delays to another date.
- That no order of serving would fit a flagged order in with the earlier ones, nor serve more orders if their trips are all as long.
- That an order which an earlier release saved becomes one of one tray, with the rest of its choice as it was. One scene starts from a store that the first release wrote, in src/first_release/, and makes its steward a passenger.
- Which delays and changes of choice stop a press. Each button is tried against those, and against newer presses.
- That the queue's buttons show whole, in Chromium, from 390 to 1400 wide.
- That no reply gives away another passenger's compartment or destination. The tests compare all that one is sent in two worlds that differ only in those, with the other's order waiting, delayed, started, flagged, called off or served, with orders refused for lack of time, for too many trays or for making it late, with both naming one compartment, and for a steward who has been made a passenger. In each, that order needs the attendant at the same time in both worlds. Where it doesn't, someone's own knock or refusal can hint that *somebody* gets off at a station, though never who (NOTES.md).
- That a passenger's form says nothing of someone else's order, and that a second order for a compartment takes one press and is its own trip.
- Accounts and invitations, races, lost replies, screens that are out of date, restarts, and everything that the page shows.

A search also sends generated requests, to find one that breaks a rule or panics. It can't get people/withdraw or reset/set_password to save, so scenes cover those.

## Finding your way
- src/spacing.stet is the planner, and src/forecast.stet applies it to a train. A waiting order's time is never saved, but is worked out for each query. src/admission.stet decides whether to take an order, and src/presses.stet works out whom a steward's press would flag.
- src/promises.stet states the queue's rules for the prover, src/turns.stet says who is served when time is short, and src/ticket_promises.stet carries both to the queries. src/fairness.stet has the theorems about new and changed orders. The lemmas are in src/proofs/.
- src/state.stet has the saved data and its rules, and src/access.stet says who may see what. src/routes.stet lists the files that export queries and mutations.
- site/src/ has the page. Passengers mostly see ride_screen.stet, and stewards train_screen.stet. compartments.stet finds the orders that share a compartment. The server takes no part in that.

The page uses Stet's look, data table, tabs, dialogs, menus, combobox, toasts, tooltips, icons and saved drafts. It leaves out extra/sortable, since times decide the order of the stops and the queue, and a menu has only a few trays. Trays are chosen with plus and minus buttons, since the combobox's MultiSelect can't pick one twice. It also leaves out widgets/relative_time, since countdowns go by the server's clock and not the phone's.

## Putting it online
Once this release has saved anything, an earlier one may not start on its data. So back that up before you upgrade.

The first releases didn't record which orders a steward took. A steward who is made a passenger now loses all of their orders, but someone who was made one before the app did that keeps such old orders. To take those away, make them a steward and then a passenger again, which takes their own orders too.

For a hosting service, run `stet release --verify --target x86_64-linux-gnu` and then `stet deploy docker`, which adds a Dockerfile and out/backup. Ship everything in out/, and give it these settings. `stet doc DEPLOY BACKUPS` has the rest.
- HOST=0.0.0.0 serves other machines, and PORT is 8080 by default. HOSTS lists the names that people call it by, separated by commas, such as notes.example.com or a router's nas.lan or nas.fritz.box. The server refuses any other, apart from an address or a local name such as localhost.
- STET_BEHIND_PROXY=https says that a proxy in front of it handles TLS. With no proxy, as on a local network, set it to `none`. Passwords and cookies then travel unencrypted.
- DATA is the folder that it saves in, which has to be on a disk that lasts. After the first start, set DATA_THERE=1, so that it won't start empty if that disk is missing. Back it up with `out/backup --from FOLDER --to NEW_FOLDER`, and never with cp.
- ADMIN_EMAIL and ADMIN_PASSWORD add an admin. Use an address that's yours, since its mail can reset the password. If no admin can sign in, a new address adds another.
- SMTP is the mail relay's HOST:PORT, and SMTP_LOGIN is user:password@HOST if it needs a login. MAIL_FROM is the sender's address, and SITE_URL is where a mail's links lead.
