# Reviews

## 2027-01-08, of cd34789
**I found no bug.** I read the code and its claims, and tried these on the built server, in Chromium and in scenes:
- A visitor's and another passenger's calls on someone's order and on the queue, and a steward inviting over an admin or a member.
- An order sent again after the server was killed, twelve orders racing for three turns, and one order changed on two phones.
- Lost and late replies with a reload, an hour offline, a double click or tap on Start, and a queue that moves while a question is open.
- A half-filled order across two trains and a sign-out, a station that passes while the form is open, and mistyped delays.
- The notice and the marks against a count of my own, on six random trains with served and called-off orders, and with compartments such as " 7", "07", "É", "__proto__" and `<b>x</b>`.
- Both nights when the clocks change, the year 9999, nine time zones, the longest names, and 600 orders over 40 stops, whose queue took 15 ms.

### For the owner to decide
I saw each of these. They follow NOTES.md or look deliberate, but could hurt someone. Unless it says otherwise, the train is TICKET.md's Night Owl, before its kitchen opens.

1. **Adding a stop can wipe out a reported delay, with no warning.** Record 50 from Cleveland and then 0 from Erie, and take five orders of one tray for Cleveland 20. Their knocks are from 05:36 to 06:00. Now add a stop at 06:45. Cleveland goes from 06:20 to 05:30, two orders are flagged, and the rest come 42 minutes sooner. Removing the stop doesn't undo it. A report can do the same: 120 from Cleveland and then 60 from Erie moves Cleveland from 07:30 to 06:30. Should the steward be asked first?
2. **A delay, or someone else's smaller order, can take a knock away.** While Cleveland is 30 late, Ann orders three trays for Cleveland 20, a steward takes four, and then Bob orders one. Back on time, the four are flagged, and Bob has 05:06. If the train is then 2 minutes late, or Ann removes a tray, the four get a knock and Bob is flagged. He may be asleep by then, and the steward isn't asked. Should a knock that has been given come before an older flagged order?
3. **A couple who order on two phones get no notice,** though that's the ticket's first example. Only the queue's mark shows it. This is the open question in NOTES.md. I agree that a notice would give away what SPEC.md keeps private.
4. **Anyone with the boarding code can order a knock at someone else's compartment, and can tell when the attendant is busy.** Ann orders for Erie 30, in 7. Bob orders the same, also in 7, and it's taken. Ann isn't told, and Bob's 06:44 shows him that somebody has 06:50.
5. **After a delay from another device, the attendant's first press of Start is refused, however long the new time has been on their screen.** Order for Erie 30, open the queue, and record 20 from Erie elsewhere. Three hours later the card rightly says 07:10, but Start this order gives "That wasn't saved, because this has changed since you opened it." A second press works. An attendant who misses the message leaves with an order that can still be moved or cancelled.
6. **A start can make someone late without saying so.** With one tray due in 8 minutes, I started an order of four that was due hours later. The first became 10 minutes late, and the server named nobody to warn of. NOTES.md counts *late* as one of two flags, but its rule that a start never flags anyone unwarned holds only for losing a knock.
7. **Editing a tray changes an order that's already in hand.** Start an Omelet, and rename it Kippers on the menu. The started order is now for Kippers. The menu's dialog does warn of this, but nothing points it out to the passenger.
