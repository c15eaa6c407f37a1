# Breakfast Before Your Stop

Sleeper train passengers order breakfast for a time before their own station, and see when to expect the knock. An order has one to four trays, which come together. The dining car gets a queue that's spaced for one attendant, and that rearranges itself when the steward records a delay, so that people can sleep longer.

An order is *flagged* if it can't be served with ten minutes to eat. One that only comes after the time that was asked for is *late*, and isn't flagged. NOTES.md has the app's other rules.

## Trying it
The app is written in Stet, and needs Node 22.15 or later. Start it with this command.

    ADMIN_EMAIL=you@example.com ADMIN_PASSWORD=a-long-password stet run --watch

1. Sign in with those details at http://127.0.0.1:8081. Open **Dining car**, and press **Try a sample train**. Its boarding code is under its name.
2. In another browser, press **Create an account** and join as a passenger. The code that would be mailed is printed in the terminal.
3. As the passenger, enter the boarding code. Add a tray, choose **Zürich, 08:40** and **45 min**, enter a compartment, and press **Order breakfast**. The page says to expect a knock at **07:55**.
4. As the steward, press **Record a delay**, choose **Sargans**, enter 20, and press **Update the times**. The knock becomes **08:15** on both screens.

When an order is due, the attendant presses **Start this order**, which fixes its time, and then **Mark served**. Under **People**, stewards can invite and disable passengers, and admins can make stewards, and demote or disable each other. A server that's started with no settings has no admin.

To run the proofs and the tests, use `stet prove && stet test --scripts`.

## Its limits
- Nothing is pushed to a phone, so times update only while the page is open.
- A knock isn't promised for good. A later order can move it, and it can be lost if the attendant falls behind, if the train makes up time, or if time is freed for an older flagged order.
- When a train makes up time, the app can't know when it reaches the stops in between. If a stop's delay would mean making up more than half of the timetabled time to the next, it takes the next one's delay. That's a guess, and can wake people too soon.
- An order only refers to its trays and its stop. So a steward who edits one of those changes it for everyone who chose it, even in an order that has been started.
- A passenger's own knock or refusal can hint that somebody gets off at a station, though never who.

## What's proved
The proofs take Stet's store and sign-in on trust, and say nothing of a call that panics.

**The queue.** A steward's queue has every order, by the time of its knock. A passenger gets just their own, leaving out any that counts as taken by a steward. Each order has all of its trays, and goes by its own stop's time and delay. No knock or flag depends on anyone's compartment.

A waiting order either has a knock that leaves ten minutes to eat, or is flagged. It's flagged just when there isn't time for both it and the earlier orders that still have a knock to come. Each trip has the full time for its trays, overlaps no other, and isn't due to start in the past or before the kitchen opens. Orders come in the order that they're wanted, unless one would then miss its stop, and in a tie the one that was placed later comes first. An order is only early if the attendant has no break from then until the time that was asked for, and only late if they have no free minute before it. One that has been started keeps its time, and is flagged if that leaves too little to eat.

**Ordering.** A new order never takes an earlier one's knock, and removing trays is the only change to an order that can take someone else's. A new order, a new station or an extra tray is only saved if the order then has a knock. No order gains a sold-out tray. An order is only refused for lack of time or for making someone late as NOTES.md says, and the refusal has the most trays or the longest time that would do.

**The steward's buttons.** A start fixes the knock at a full trip from then. None is saved that's over five minutes early, unless the press says that the steward agreed to that much. Start and Put back flag no other order but those that the press says were warned of, though they can make others late. No press is saved unless it has the order's current count of presses, and each raises that count.

**Delays.** A delay is set at its stop and at each later one, and changes no saved order. An earlier stop keeps its own delay, apart from the guess above.

**Shared compartments.** In whatever list of orders the page searches, the queue's mark and the form's notice find just those that share the compartment and aren't called off.

**Every save.** Only a steward can change a train, start or finish an order, or touch one that a steward took. Nobody can make or alter someone else's choice, or remove their order without its train. A started order can't be given another time or other trays, or be removed, though a steward can put it back. An order only comes to count as a steward's when one places it or its owner is made a passenger, and then always does. Taking a former steward's orders changes nothing else about them.

The compiler also checks that only the store's rules and three functions in src/access.stet can open a saved compartment or station, and that the page asks the browser for no time zone's offset, except to find the reader's own date.

## What's checked as it runs
These aren't proved, but the server saves nothing that breaks them. A train has only one order in hand. An order has one to four trays, and those and its station are on its train. An order that's being started still has the trays that the steward saw. Whoever is made a passenger keeps no earlier order. No change leaves a train making up more than half of the time between two stops.

## What's only tested
- Generated mornings on the server are compared with a plain list of orders, knock by knock. They test that a good order, change or press is accepted, that a passenger has at most four trays, and which changes stop a held-up press. They also test what the proofs assume: that the store keeps orders as they were placed, and that the next query shows the forecast by which an order was judged.
- That no reply gives away another passenger's compartment or destination is tested by comparing all that's sent in two worlds that differ only in those. The other's order needs the attendant at the same time in both.
- The warnings on Start and Put back are compared with whole forecasts on thousands of small trains. The planner is compared with every order of serving, to see that none would fit a flagged order in.
- Turning the train's clock times into instants and back is only tested, and the proofs use the same conversion. So is what becomes of delays and orders when a train's stops, date or zone are edited.
- Everything that the page shows and sends is only tested, including the minutes, the warnings and the count in a press, and that the queue's buttons show whole from 390 to 1400 wide.
- Scenes test the refusals' wording, accounts, races, lost replies, restarts, and upgrading from the first release's data.

A search also sends generated requests, to find one that breaks a rule or panics. It can't get people/withdraw or reset/set_password to save, so scenes cover those.

## Finding your way
- src/spacing.stet is the planner, and src/forecast.stet applies it to a train. A waiting order's time is never saved, but is worked out for each query.
- src/admission.stet decides whether to take an order. src/queue.stet has the steward's four buttons, src/presses.stet has the checks that stop them, and src/warnings.stet works out whom each would flag.
- src/state.stet has the saved data and lists its rules, and src/access.stet says who may see what. src/routes.stet lists the files that export queries and mutations.
- src/promises.stet, src/turns.stet and src/ticket_promises.stet state the queue's rules for the prover, and src/fairness.stet has the theorems on who can lose a knock. The lemmas are in src/proofs/.
- site/src/ has the page, where passengers mostly see ride_screen.stet, and stewards train_screen.stet. share/ has what both the page and the server use.

The page uses Stet's look, data table, tabs, dialogs, menus, combobox, toasts, tooltips, icons and saved drafts. It leaves out extra/sortable, since times decide the order of the stops and the queue, and a menu has only a few trays. It leaves out MultiSelect, which can't pick a tray twice, and widgets/relative_time, since countdowns go by the server's clock and not the phone's.

## Putting it online
For a hosting service, run `stet release --verify --target x86_64-linux-gnu` and then `stet deploy docker`, which adds a Dockerfile and out/backup. Ship everything in out/, and give it these settings. `stet doc DEPLOY BACKUPS` has the rest.
- HOST=0.0.0.0 serves other machines, and PORT is 8080 by default. HOSTS lists the names that people call it by, separated by commas, such as notes.example.com or a router's nas.lan or nas.fritz.box. The server refuses any other, apart from an address or a local name such as localhost.
- STET_BEHIND_PROXY=https says that a proxy in front of it handles TLS. With no proxy, as on a local network, set it to `none`. Passwords and cookies then travel unencrypted.
- DATA is the folder that it saves in, which has to be on a disk that lasts. After the first start, set DATA_THERE=1, so that it won't start empty if that disk is missing. Back it up with `out/backup --from FOLDER --to NEW_FOLDER`, and never with cp.
- ADMIN_EMAIL and ADMIN_PASSWORD add an admin. Use an address that's yours, since its mail can reset the password. If no admin can sign in, a new address adds another.
- SMTP is the mail relay's HOST:PORT, and SMTP_LOGIN is user:password@HOST if it needs a login. MAIL_FROM is the sender's address, and SITE_URL is where a mail's links lead.

## Upgrading
Once this release has saved anything, an earlier one may not start on its data. So back that up before you upgrade.

The first releases didn't record which orders a steward took. A steward who is made a passenger now loses all of their orders, but someone who was made one before the app did that keeps such old orders. To take those away, make them a steward and then a passenger again, which takes their own orders too.
