# Notes

## Rules that must always hold

### Who may see and do what
| | A visitor | Any planner | The inquiry's planner | A director |
|-|-|-|-|-|
| Read the book, and add a note to an inquiry | no | yes | yes | yes |
| Start an inquiry, and so become its planner | no | yes | | yes |
| See or change a decision maker's phone and email | no | no | yes | yes |
| Revise the proposal, record people, log or take back a yes | no | no | yes | no |
| Close an inquiry, or reopen a closed one | no | no | yes | yes |
| Confirm a booking, or reopen one | no | no | no | yes |
| Hand an inquiry to another planner | no | no | no | yes |
| Invite people, give roles and disable accounts | no | no | no | yes |

- Nobody gets an account without an invitation. The couple and their families don't sign in.
- An invitation gives an account only if whoever last sent it has been a director, and not disabled, ever since. That leaves out one from before senders were recorded.
- Every open inquiry is on the To ask or To confirm of someone who can sign in.

### Agreement
- A yes survives a revision only if none of that person's topics changed, and it always does then.
- Nobody counts as agreeing to a date, venue, guest count or price that they didn't say yes to.
- A saved yes appears, changes or goes only with a line in the history that says so of that person. It also takes such a line to rename them, change their topics or take them off. What someone had a say in at each version is never rewritten.
- Each person's list has exactly what has changed for them since their yes. With no yes, it has all their topics.
- Only the inquiry's planner can revise it or log a yes, even while that planner is disabled.
- A version is never edited or removed once it has been proposed.

### Booking
- Only a director confirms a booking.
- A version that has been replaced is never confirmed.
- A version is never confirmed while anyone is left to ask, or with no decision makers at all.
- Before confirming, a director is told of anyone who was taken off, and of anyone who has been renamed or has lost a topic since the first proposal.
- A booking's proposal, people and yeses can't change unless a director reopens it.

### The record
- Every change to an inquiry is in its history, under the name that its author had at the time, and marked if they were a director.
- Nobody takes a name that a colleague has, or used to have.
- The history is never rewritten or backdated, and an inquiry is never deleted.

## Other rules that a user would notice
- Starting an inquiry records both partners as decision makers, with a say in everything.
- Two people on one inquiry can't have the same name, so that a yes isn't logged for the wrong one.
- Names are the same if they differ only in case, runs of spaces, invisible characters, a letter's width or style, or a Greek or Cyrillic letter that looks like a Latin one.
- A new name, title or venue can't be made only of invisible characters, or have one that reorders its letters.
- Team lists the names that each colleague has given up, so a director can tell who signed an old line. Anyone can go back to a name of their own.
- Each person may add up to 1,000 lines to an inquiry's history, counting their notes, versions and every other change, and may have up to 100 former names. Someone at 1,000 lines can't change that inquiry, so a director hands it over. There's no daily allowance, and no limit on how many inquiries someone starts.
- Disabling a director, or making them a planner, at once ends each invitation that they were the last to send and that hasn't been accepted, as if it had been deleted from Team. Team says how many, if any. Enabling or promoting them again doesn't bring one back.
- Changing an invitee's role on Team doesn't count as sending their invitation.
- A director whom the settings add is called "Director", or "Director 2" and so on if that's taken.
- Every decision maker has a say in at least one topic. A topic that nobody has a say in is pointed out, and doesn't block a booking.
- A revision has to change at least one topic. A difference in a venue's name that can't be seen doesn't count, such as an extra space or a hidden character. Any other respelling does, even of its case.
- A yes doesn't come back if a later revision undoes the change. The person is listed with "changed and changed back", and is asked again.
- Someone is asked about a topic that they gain, for as long as they have it, unless their yes covered it and it hasn't changed since.
- Renaming someone, or taking a topic from them, leaves a standing yes standing, and never revives one that a revision has ended. So a slip in someone's topics can be undone, unless a revision changes that topic, or a yes of theirs is logged, in between.
- A yes can be logged for an earlier version, as when a letter comes late. It counts only if it would have survived each revision since, so a topic that changed while theirs ends it even if they've since lost that topic. It covers the topics that the person has when it's logged, even one that they gained after that version was replaced, if it hasn't changed since. The planner is shown what it will cover. It can't replace a yes to a later version.
- Taking back a yes leaves the person with none, so they're asked about all their topics again.
- Someone can be taken off an inquiry whether or not they've agreed. That erases their phone and email. Their name stays in its history. A copy can stay in the server's files for about two days, and in any backup.
- A date that has passed can't be proposed or confirmed. A date has passed once it's over in every time zone.
- Another booking at the same venue on the same day is pointed out, and doesn't block a booking. For that, venues are compared as names are.
- A director can reopen a booking after its date has passed. The dialog then says "This wedding's date has passed. Once reopened, it can only be booked again for a new date."
- A closed inquiry can't be revised until it's reopened. Reopening keeps every yes.
- A director may plan an inquiry, and confirm it too. To revise a colleague's, they first have to take it over.
- Each inquiry that would be on a disabled colleague's To ask is on every director's, in the usual order among their own, and its people count in the number beside the link. A director can hand it over from there. One that's ready is on To confirm alone.
- While its planner is disabled, an open inquiry says "Ann's account is disabled. A director has to hand this inquiry over." That's on To ask, and on its own screen for everyone. A booked or closed one has no notice.
- An inquiry can only be handed to someone who has accepted their invitation and isn't disabled.
- In the book's totals, "People to ask" leaves out inquiries that are closed, have no proposal or whose date has passed. "Booked ahead" adds up the bookings whose date hasn't passed.
- The app writes a message for each person who is left to ask, and never sends it.
- Prices are in US dollars.
