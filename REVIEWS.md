# Reviews

## January 9, 2027, at 77df697
Two bugs, and neither loses data or books a wedding that someone hasn't agreed to. The cases start from `two_families` in src/book.tests, where Hugo has a say in the guest count and the price.

### Bugs, worst first
**1. A late yes is refused as "already logged", when it covers a topic that the saved yes doesn't.**
- Input: Ann logs Hugo's yes to version 1, and then gives him a say in the venue too. She proposes version 2, which changes only the date. Hugo's letter comes, saying yes to version 1 with its venue. She presses "Log their yes", picks Version 1 and presses "Log the yes".
- Right answer: it's logged, and his yes stands. NOTES.md says that a yes can be logged for an earlier version, and covers the topics that the person then has, "even one that they gained after that version was replaced". It only rules out one that replaces a later yes, or is to a version before a no.
- What happened: the dialog lists the venue among what he's agreeing to, and then says "Hugo's yes to version 1 is already logged." His card still says "Yes to version 1 doesn't cover" the venue, so he blocks the booking. It's also refused if he gains the venue after version 2. If Ann first takes back his yes, the same letter is accepted and stands, but the history then has a take-back that he never asked for. The planner on paper in src/by_hand.tests expects this refusal too.

**2. An email whose domain has an accent isn't found by the address that was typed for it.**
- Input: Ann saves `leo@münchen.de` as Leo's email, and searches the book for `leo@münchen.de`.
- Right answer: Mia & Leo, with Leo's line. The form accepted that address, and NOTES.md says that a search with an @ matches an email that contains it.
- What happened: "No results". His card shows `leo@xn--mnchen-3ya.de`, and `leo@` finds him.

### For the owner to decide
I saw each of these. They follow the rules as written, and could hurt someone.
- **A country code does do harm where a national number has nine digits after its 0,** as in France and Australia. `+33 6 12 34 56 78` doesn't find `06 12 34 56 78`. `+61 412 345 678` and `0412 345 678` don't find each other. That's the ticket's last ten digits, but README.md promises no harm, and a caller's number often shows in the other form.
- **A curly apostrophe makes another venue,** and phones type one by default. With `St. Mary's Hall` booked, an inquiry for `St. Mary’s Hall` or `St Mary's Hall` on that day has no caution about the clash. Revising `Mary's Barn` to `Mary’s Barn` also drops the director's caution about Mia's no to it, and her message says "Venue: Mary’s Barn (you said no to Mary's Barn)".
- **A planner who searches for a colleague's caller gets "No results. Try other words, or fewer filters."** Nothing says that only their own families were searched, so a client looks like a stranger. This goes with the open question in NOTES.md.
- **A yes that's logged by mistake clears a no for good.** Log Hugo's no to the price, log his yes, and take the yes back. His card has lost the no and its reason, and offers a message that asks him for that price again. The caution and the history still have the no.
- **A no that's taken back isn't in the director's cautions,** though every rename and lost topic since the first proposal is. Only the history has it.
- **An invitation from before senders were recorded outlives its sender.** On the release at e6c0c81, a director invited another. After the upgrade I disabled the sender, and the link still made a director. README.md warns of this.
- **Two small misses in the search.** `$24,000`, as the book shows a price, finds nothing, though `24,000` does. Nor does `415–555–0142` with en dashes.

### What else I tried, and found nothing in
- The built server, with 3,000 inquiries and 9,000 people, added by eight callers at once. The book, the desks and the list of contacts each took under 0.1 s. The book was the same after `kill -9` and a restart, and a ready inquiry from an earlier release was still ready.
- 300 races of a confirmation against a revision. Exactly one won each time.
- A stranger and a colleague calling 15 exports, a used link, inviting an existing account, and demoting a director whose search was open.
- In scenes: lost, late and repeated saves; confirming, revising, asking, taking off and editing contacts from a screen that was out of date; typing left in one person's dialog; and a reply falling overdue on an open screen.
- Odd prices, dates, names and addresses of screens, some 35 searches, and screenshots at a desk's and a phone's width.
