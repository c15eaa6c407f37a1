# Reviews

## 2027-01-08, of cd34789
**I found no bug.** I read the code and its claims, and tried these on the built server, in Chromium and in scenes:
- A visitor's and another passenger's calls on someone's order and on the queue, and a steward inviting over an admin or a member.
- An order sent again after the server was killed, twelve orders racing for three turns, and one order changed on two phones.
- Lost and late replies with a reload, an hour offline, a double click or tap on Start, and a queue that moves while a question is open.
- A half-filled order across two trains and a sign-out, a station that passes while the form is open, and mistyped delays.
- The notice and the marks against a count of my own, on six random trains with served and called-off orders, and with compartments such as " 7", "07", "É", "__proto__" and `<b>x</b>`.
- Both nights when the clocks change, the year 9999, nine time zones, the longest names, and 600 orders over 40 stops, whose queue took 15 ms.

### For the owner to decide
I saw each of these. They follow NOTES.md or look deliberate, but could hurt someone. Unless it says otherwise, the train is TICKET.md's Night Owl, before its kitchen opens.

1. **Adding a stop can wipe out a reported delay, with no warning.** Record 50 from Cleveland and then 0 from Erie, and take five orders of one tray for Cleveland 20. Their knocks are from 05:36 to 06:00. Now add a stop at 06:45. Cleveland goes from 06:20 to 05:30, two orders are flagged, and the rest come 42 minutes sooner. Removing the stop doesn't undo it. A report can do the same: 120 from Cleveland and then 60 from Erie moves Cleveland from 07:30 to 06:30. Should the steward be asked first?
2. **A delay, or someone else's smaller order, can take a knock away.** While Cleveland is 30 late, Ann orders three trays for Cleveland 20, a steward takes four, and then Bob orders one. Back on time, the four are flagged, and Bob has 05:06. If the train is then 2 minutes late, or Ann removes a tray, the four get a knock and Bob is flagged. He may be asleep by then, and the steward isn't asked. Should a knock that has been given come before an older flagged order?
3. **A couple who order on two phones get no notice,** though that's the ticket's first example. Only the queue's mark shows it. This is the open question in NOTES.md. I agree that a notice would give away what SPEC.md keeps private.
4. **Anyone with the boarding code can order a knock at someone else's compartment, and can tell when the attendant is busy.** Ann orders for Erie 30, in 7. Bob orders the same, also in 7, and it's taken. Ann isn't told, and Bob's 06:44 shows him that somebody has 06:50.
5. **After a delay from another device, the attendant's first press of Start is refused, however long the new time has been on their screen.** Order for Erie 30, open the queue, and record 20 from Erie elsewhere. Three hours later the card rightly says 07:10, but Start this order gives "That wasn't saved, because this has changed since you opened it." A second press works. An attendant who misses the message leaves with an order that can still be moved or cancelled.
6. **A start can make someone late without saying so.** With one tray due in 8 minutes, I started an order of four that was due hours later. The first became 10 minutes late, and the server named nobody to warn of. NOTES.md counts *late* as one of two flags, but its rule that a start never flags anyone unwarned holds only for losing a knock.
7. **Editing a tray changes an order that's already in hand.** Start an Omelet, and rename it Kippers on the menu. The started order is now for Kippers. The menu's dialog does warn of this, but nothing points it out to the passenger.

## 2027-01-08, of fc1a954
**I found two bugs, both narrow.** I read the code again, and tried what the review above didn't, on the built server, in Chromium and in scenes:
- Upgrades from data that 52452fa and f1817ab saved, a second server on the same folder, and a journal that's cut short.
- All 598 time zones, in January and July, against Chromium's own rules. Thai, Persian, Arabic and German browsers, with a delay typed in Persian and Arabic digits.
- A steward who is demoted or disabled with the queue open, Back after signing out, and the pages that the server draws for a stranger. I searched its log for compartments, notes and boarding codes.
- 120 passengers joining from one address, and someone joining who has already been invited.
- An attendant who follows the page for a whole morning, double-clicking Mark served. Each of eight knocks came as planned.
- A waiting list that's paged, searched and sorted as it shrinks, a half-filled order left for 60 hours, and a form that's open while its order is started or its train's stops change.
- Running a train again, deleting one with 600 orders or with a passenger's page open, refusals on a phone, dark mode and the printed card.

The train below is TICKET.md's Night Owl.

### Bugs
1. **After an upgrade, a steward who is made a passenger can still see, change and cancel the orders that they took for others.** It takes data from a release before cd59924. With data from f1817ab, they rightly lose them.
   - *Input:* Build 52452fa. As Sam, a steward, take five orders for Buffalo 30, in S0 to S4. Start today's build on the same DATA, and have the admin make Sam a passenger.
   - *Right answer:* Sam gets none of them. NOTES.md says that they "can no longer see or change anything that they ordered as a steward", README.md calls that proved, and SPEC.md keeps other people's compartments and destinations from passengers. The message of cd59924 says that saved orders count as passengers' own, but none of those three makes that exception.
   - *What it did:* orders/mine gave Sam all five, with their compartments and station. Sam cancelled S0 and moved S1 to compartment 99, and both were saved.
2. **The order form can promise a knock that's an hour out.** It happens where the browser's rules for the train's time zone differ from the server's. With Chromium 156, that was only so for America/Havana and Cuba, in winter. I didn't try an older browser, which may differ on more.
   - *Input:* Give the train the zone America/Havana, on 2027-03-01, with no orders. In Chromium, choose an Omelet, "Buffalo, 08:45" and 45 min.
   - *Right answer:* "We'll aim to knock at 08:00". NOTES.md says that all of a train's times are shown in its one zone, and that's 45 minutes before the time on the same form.
   - *What it did:* The form said "We'll aim to knock at 07:00, or earlier if we're busy." Once placed, the order's knock was 08:00.

### For the owner to decide
I saw each of these too.

1. **A delay can wake someone much sooner.** Ann orders for Erie 20, and a steward takes ten orders for Buffalo 120. Ann has 07:00. At 05:40, record 20 from Buffalo, and she has 06:05. That follows the rule that whoever is wanted sooner moves, but her form said "If the train runs late, you sleep longer", and she's asleep when it changes. Should a delay be allowed to move a knock earlier?
2. **Later orders can move a knock earlier without limit.** Ann orders for Erie 20 and has 07:00. After 25 orders for Buffalo 45 she has 05:30, and none of them is refused or warned. The app guards against making someone late, but not against this. Should there be a limit?
3. **A start from a screen that's a few seconds behind isn't asked about, however early it has become.** Bob orders four trays for Erie 30, and then Ann one, so she has 06:38. At 06:32 the attendant's phone loses its signal, Bob cancels, and Ann's knock becomes 06:50. The attendant presses Start this order, and when the signal returns it's saved, with a knock of 06:38. NOTES.md has the page ask if a start is over five minutes sooner than its knock.

Two smaller things: "Your breakfasts" says "1 tray ordered" for an order that has been called off. And at 1000 wide, with a compartment named "Royal Suite 12", the waiting list's Start and Call off are past the table's right edge.
