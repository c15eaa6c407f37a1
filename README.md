# Breakfast Before Your Stop

Sleeper train passengers order breakfast for a time before their own station, and see when to expect the knock. The dining car gets a queue that's spaced for one attendant, rearranges itself when the steward records a delay, and flags any tray that can't be served in time. NOTES.md has the rules, and the questions that the brief left open.

## Trying it
It's written in Stet, and needs Node 22.15 or later for these.

    ADMIN_EMAIL=you@example.com ADMIN_PASSWORD=a-long-password stet run --watch
    stet prove && stet test --scripts

1. Sign in at http://127.0.0.1:8081, open **Dining car**, and add a train or try the sample.
2. In another browser, create a passenger's account. The code that would be mailed is printed. Enter the train's boarding code, and order.
3. As the steward, **Record a delay**, and watch the passenger's knock move.

The server also starts with no settings, but then has no admin. Admins make stewards under **People**, and can demote or disable each other. Stewards can invite and disable passengers. Nothing is pushed to a phone, so times update only while the page is open.

## What's proved
For any arrival times and any orders:
- A tray that has been started keeps its time.
- Each waiting tray either has a knock that leaves ten minutes to eat, or is flagged. One that will come later than was asked is flagged too.
- No waiting tray overlaps another or the one in hand, or is due to start in the past or before the kitchen opens.
- The planner only makes a tray early if another comes straight after it, and only makes one late if every turn before it is taken. It turns nobody away who could wait for all those who ordered before them.
- Recording a delay sets it at its stop and at each later one, and never makes an earlier stop later.

For every mutation:
- A started tray can't be given another time, rewritten or removed, and no change to its train touches it. A steward can still put it back in the queue.
- Only a steward can change a train, or start or finish a tray.
- Nobody can make or alter someone else's choice, or remove their order without its train.

The list of orders that a passenger's queries draw on is proved to have only their own. The compiler checks that just three functions in src/access.stet, and the store's rules, can open a saved compartment or station.

## What's only tested
- Turning the timetable, its time zone and its delays into the arrival times that the planner is given.
- That the planner serves as many trays as could be served, moves each no further than it has to, and lets no new order cost an earlier one its breakfast. These are tried on generated mornings.
- That no reply gives away another passenger's compartment or destination. The test compares all that one is sent in two worlds that differ only in those. Someone whose tray moves, or is refused for lack of time, can tell that the attendant is busy then, but not with whom.
- Races, lost replies, screens that are out of date, restarts, and everything that the page shows.

Two more rules are checked on every save: a train has only one tray in hand, and an order's station and tray are on its train.

## Finding your way
- src/spacing.stet is the planner, and src/forecast.stet applies it to a train. A waiting tray's time is never saved, but is worked out for each query.
- src/state.stet has the saved data and its rules, and src/access.stet says who may see what. src/routes.stet lists the files that export queries and mutations.
- site/src/ has the page. Passengers mostly see ride_screen.stet, and stewards train_screen.stet.

The page uses Stet's look, data table, tabs, dialogs, menus, combobox, toasts, tooltips and icons. It leaves out extra/sortable, since times decide the order of the stops and the queue, and a menu has only a few trays. It also leaves out widgets/relative_time, since countdowns go by the server's clock and not the phone's.

## Putting it online
For a hosting service, run `stet release --verify --target x86_64-linux-gnu` and then `stet deploy docker`, which adds a Dockerfile and out/backup. Ship everything in out/, and give it these settings. `stet doc DEPLOY BACKUPS` has the rest.
- HOST=0.0.0.0 serves other machines, and PORT is 8080 by default. HOSTS lists the names that people call it by, separated by commas, such as notes.example.com or a router's nas.lan or nas.fritz.box. The server refuses any other, apart from an address or a local name such as localhost.
- STET_BEHIND_PROXY=https says that a proxy in front of it handles TLS. With no proxy, as on a local network, set it to `none`. Passwords and cookies then travel unencrypted.
- DATA is the folder that it saves in, which has to be on a disk that lasts. After the first start, set DATA_THERE=1, so that it won't start empty if that disk is missing. Back it up with `out/backup --from FOLDER --to NEW_FOLDER`, and never with cp.
- ADMIN_EMAIL and ADMIN_PASSWORD add an admin. Use an address that's yours, since its mail can reset the password. If no admin can sign in, a new address adds another.
- SMTP is the mail relay's HOST:PORT, and SMTP_LOGIN is user:password@HOST if it needs a login. MAIL_FROM is the sender's address, and SITE_URL is where a mail's links lead.
