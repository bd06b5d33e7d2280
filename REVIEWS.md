# Reviews
Each review is as it was written. Bugs 1 and 3 have since been fixed, and bugs 2 and 4 are open. NOTES.md has today's rules on reopening, a venue's punctuation, a reply's day and whose inquiries a search finds.

## January 9, 2027, at 77df697
Two bugs, and neither loses data or books a wedding that someone hasn't agreed to. The cases start from `two_families` in src/book.tests, where Hugo has a say in the guest count and the price.

### Bugs, worst first
**1. A late yes is refused as "already logged", when it covers a topic that the saved yes doesn't.**
- Input: Ann logs Hugo's yes to version 1, and then gives him a say in the venue too. She proposes version 2, which changes only the date. Hugo's letter comes, saying yes to version 1 with its venue. She presses "Log their yes", picks Version 1 and presses "Log the yes".
- Right answer: it's logged, and his yes stands. NOTES.md says that a yes can be logged for an earlier version, and covers the topics that the person then has, "even one that they gained after that version was replaced". It only rules out one that replaces a later yes, or is to a version before a no.
- What happened: the dialog lists the venue among what he's agreeing to, and then says "Hugo's yes to version 1 is already logged." His card still says "Yes to version 1 doesn't cover" the venue, so he blocks the booking. It's also refused if he gains the venue after version 2. If Ann first takes back his yes, the same letter is accepted and stands, but the history then has a take-back that he never asked for. The planner on paper in src/by_hand.tests expects this refusal too.

**2. An email whose domain has an accent isn't found by the address that was typed for it.**
- Input: Ann saves `leo@münchen.de` as Leo's email, and searches the book for `leo@münchen.de`.
- Right answer: Mia & Leo, with Leo's line. The form accepted that address, and NOTES.md says that a search with an @ matches an email that contains it.
- What happened: "No results". His card shows `leo@xn--mnchen-3ya.de`, and `leo@` finds him.

### For the owner to decide
I saw each of these. They follow the rules as written, and could hurt someone.
- **A country code does do harm where a national number has nine digits after its 0,** as in France and Australia. `+33 6 12 34 56 78` doesn't find `06 12 34 56 78`. `+61 412 345 678` and `0412 345 678` don't find each other. That's the ticket's last ten digits, but README.md promises no harm, and a caller's number often shows in the other form.
- **A curly apostrophe makes another venue,** and phones type one by default. With `St. Mary's Hall` booked, an inquiry for `St. Mary’s Hall` or `St Mary's Hall` on that day has no caution about the clash. Revising `Mary's Barn` to `Mary’s Barn` also drops the director's caution about Mia's no to it, and her message says "Venue: Mary’s Barn (you said no to Mary's Barn)".
- **A planner who searches for a colleague's caller gets "No results. Try other words, or fewer filters."** Nothing says that only their own families were searched, so a client looks like a stranger. This goes with the open question in NOTES.md.
- **A yes that's logged by mistake clears a no for good.** Log Hugo's no to the price, log his yes, and take the yes back. His card has lost the no and its reason, and offers a message that asks him for that price again. The caution and the history still have the no.
- **A no that's taken back isn't in the director's cautions,** though every rename and lost topic since the first proposal is. Only the history has it.
- **An invitation from before senders were recorded outlives its sender.** On the release at e6c0c81, a director invited another. After the upgrade I disabled the sender, and the link still made a director. README.md warns of this.
- **Two small misses in the search.** `$24,000`, as the book shows a price, finds nothing, though `24,000` does. Nor does `415–555–0142` with en dashes.

### What else I tried, and found nothing in
- The built server, with 3,000 inquiries and 9,000 people, added by eight callers at once. The book, the desks and the list of contacts each took under 0.1 s. The book was the same after `kill -9` and a restart, and a ready inquiry from an earlier release was still ready.
- 300 races of a confirmation against a revision. Exactly one won each time.
- A stranger and a colleague calling 15 exports, a used link, inviting an existing account, and demoting a director whose search was open.
- In scenes: lost, late and repeated saves; confirming, revising, asking, taking off and editing contacts from a screen that was out of date; typing left in one person's dialog; and a reply falling overdue on an open screen.
- Odd prices, dates, names and addresses of screens, some 35 searches, and screenshots at a desk's and a phone's width.

## January 9, 2027, a second review, at 61e6d44
The code is the same, so the two bugs above are still open. Here are two more, both small. Neither changes whose yes stands. The cases start from `agreed_inquiry` in src/yeses.tests, where Mia, Leo and Hugo have said yes to version 1 at $24,000, and Hugo has a say in the guest count and the price.

### Bugs, worst first
**3. A card says that a price came in while someone had a say in it, when it came in afterward.**
- Input: Ann proposes version 2 at $27,500, takes the price from Hugo's topics, and then proposes version 3 at $40,000.
- Right answer: the price is on his list, because of version 2. But his card mustn't say that it went to $40,000 while it was his, since the history shows that it didn't. The planner tells him what the card says.
- What happened: it says "Price $24,000 → $40,000 while they still had a say in it". If version 4 goes back to $24,000, it says "changed to $40,000, and changed back while they still had a say in it". Neither of those happened while he had one, and $27,500 is never mentioned.

**4. A change of someone's relation is left out of the history, if their name or topics change with it.**
- Input: in "Edit details and topics", Ann changes Hugo's relation from "Mia's father" to "Leo's uncle", ticks Venue, and saves once.
- Right answer: the history records both. NOTES.md says that every change to an inquiry is in its history, and the same change of relation by itself adds "updated the details of Hugo".
- What happened: the only new line is "changed Hugo's say to the venue, the guest count and the price". With a new name in place of the topic, it's only "renamed Hugo to Hugo Diaz".

### For the owner to decide
I saw each of these. They follow the rules as written, and could hurt someone.
- **A reopened booking is at once back on To confirm, with no sign that it was reopened.** Dee reopens one with the note "Leo rang: it's off. Don't book." Dana's To confirm says "Nobody is left to ask" and offers the button, with no caution and no note. Ann's To ask is empty, and her banner says "It's with the director to confirm." A colleague's note doesn't show on To confirm either.
- **A screen that missed a reopening can undo it, with no warning.** Dana opens "Book version 1?" and loses her connection. Dee confirms the booking and reopens it. Dana is back online and presses "Book it", and it's booked again. An old "Close it" undoes a reopening in the same way. A screen that stays connected does drop the booking's dialog.
- **A reply can be due after the wedding, and by default it is in the last week.** On March 1, Ann logs asks for a wedding on March 6, and keeps the dialog's March 8. On the wedding day it's still under "Waiting for replies", nothing is overdue, and To ask has no number. A slip such as March 8, 2072 is accepted too.
- **Someone who has lost a topic is told its later values, and their no to one can't be logged.** In bug 3, Hugo's message says "Price: $40,000 (it was $24,000)" and asks for his yes. If he refuses that price, "Log their no" offers only the guest count. Ann has to give him the price back first.
- **"26k" in the price is proposed as $26.** Chromium drops the k as it's typed, nothing asks about so large a fall, and a version can't be removed.
- **Escape closes a dialog and drops what was typed in it,** such as the reason for a no. After a reload, that text is quoted.
- **Team still says "Invited" after an invitation has expired,** so a director can't tell that it has to be sent again.

### What else I tried, and found nothing in
- The largest inquiries, on the built server: 990 versions with the longest notes, and 1,000 people. Each opened, was booked or closed, and outlasted a restart. The data folder reached 2.7 GB on the way, from those two alone.
- The store cut short, with a bit flipped, with a file gone, reached through a link, and opened by a second server. Damage stops the server with a clear message. In scenes: a full disk, a power cut, and a clock set back.
- An erased phone was in no file after 50 hours.
- Accounts: enabling a disabled director, sending or deleting another director's invitation, a link opened where someone else is signed in, ADMIN_EMAIL set to a planner's or an invitee's address, and a session that ends under a dialog.
- In Chromium: a dialog open while To ask is reordered, signing in and copying a message over plain http, four runs of random steps, dark mode, and names in Hebrew. At 360 pixels, To confirm scrolled sideways for a couple with very long names.
- Time zones at UTC+14 and UTC−11, five browser languages, emails with punctuation, filtering by a planner whose name has commas, revising in two places at once, and a handover in the middle of a revision.

I didn't try a release, a backup or a real mail relay.
