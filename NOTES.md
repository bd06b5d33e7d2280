# Notes

## Open questions
None.

## Rules that must always hold

### Who may see and do what
| | A visitor | Any planner | The inquiry's planner | A director |
|-|-|-|-|-|
| Read the book, and add a note to an inquiry | no | yes | yes | yes |
| Start an inquiry, and so become its planner | no | yes | | yes |
| See, search by or change a decision maker's phone and email | no | no | yes | yes |
| Revise the proposal, record people, log an ask, log or take back a yes or a no | no | no | yes | no |
| Close an inquiry, or reopen a closed one | no | no | yes | yes |
| Confirm a booking, or reopen one | no | no | no | yes |
| Hand an inquiry to another planner | no | no | no | yes |
| Invite people, give roles and disable accounts | no | no | no | yes |

- An inquiry's proposal, people, asks, yeses and noes change only while it's open, so a booked or closed one has to be reopened first. Nobody but its planner changes them, even while that planner is disabled.
- A search by phone or email finds only details that are saved now, and that the user may see. Even a match with no line would let a colleague work out a number, a digit at a time.
- Nobody gets an account without an invitation, apart from a director whom the settings add.
- An invitation gives an account only if whoever last sent it has been a director, and not disabled, ever since. That leaves out one from before senders were recorded.
- Every open inquiry is on the To ask or To confirm of someone who can sign in.

### Agreement
- A yes survives a revision only if none of that person's topics changed, and it always does then.
- Nobody counts as agreeing to a date, venue, guest count or price that they didn't say yes to, or while they have an open no.
- Each person's list has exactly what has changed for them since their yes, or all their topics if they have no yes, and each topic that an open no of theirs names.
- Nobody shows as waiting unless they were asked about everything on their list, with its present values, and their day to reply by is before the wedding.

### Booking
- A version is never confirmed once it has been replaced, while anyone is left to ask, or with no decision makers at all.
- Before confirming, a director is told of anyone who was taken off, of anyone who has been renamed or has lost a topic since the first proposal, and of every no to a value being booked that wasn't taken back.
- Nobody books, closes or reopens an inquiry that has been booked, closed or reopened since their dialog was opened, even if it now looks as it did. They have to open the dialog afresh. This doesn't cover a handover.

### The record
- Each save that changes an inquiry adds at least one line to its history. A new line has the name that its author has at the time, and is marked if they're a director.
- A saved yes appears, changes or goes only with a line in the history that says so of that person. It also takes such a line to rename them, change their topics or take them off.
- The history is never rewritten or backdated, and nor is what someone had a say in at each version. A version is never edited or removed, and an inquiry is never deleted.
- Nobody takes a name that a colleague has, or used to have.

## Other rules that a user would notice

### Names and the team
- Names are the same if they differ only in case, runs of spaces, invisible characters, a letter's width or style, or a Greek or Cyrillic letter that looks like a Latin one.
- A new name, title or venue can't be made only of invisible characters, or have one that reorders its letters.
- Team lists the names that each colleague has given up, so a director can tell who signed an old line. Anyone can go back to a name of their own.
- An invitation that ends with its sender's removal goes at once, as if it had been deleted from Team, and Team says how many went, if any. Changing an invitee's role doesn't count as sending their invitation.
- A director whom the settings add is called "Director", or "Director 2" and so on if that's taken.

### Decision makers and versions
- Every decision maker has a say in at least one topic.
- Two people on one inquiry can't have the same name, so that a yes isn't logged for the wrong one.
- Someone can be taken off an inquiry whether or not they've agreed. That erases their phone and email, and their name stays in its history. If they're added again, they start with no ask and no open no.
- A revision has to change at least one topic. A difference in a venue's name that can't be seen doesn't count, such as an extra space or a hidden character. Any other respelling does, even of its case.
- A date that has passed can't be proposed or confirmed. A date has passed once it's over in every time zone.

### Yeses
- A yes doesn't come back if a later revision undoes the change. The person is listed with "changed and changed back", and is asked again.
- Someone is asked about a topic that they gain, for as long as they have it, unless their yes covered it and it hasn't changed since.
- Renaming someone, or taking a topic from them, leaves a standing yes standing, and never revives one that a revision has ended. So a slip in someone's topics can be undone, unless a revision changes that topic, or a yes or a no of theirs is logged, in between.
- For a topic that changed while it was theirs and that they've since lost, their card gives its values as for any other, even one that came in afterward, and then "No longer theirs to decide, but it changed while it was."
- A yes can be logged for an earlier version, as when a letter comes late. It counts only if it would have survived each revision since, so a topic that changed while theirs ends it even if they've since lost that topic. It covers the topics that the person has when it's logged, even one that they gained after that version was replaced, if it hasn't changed since. The planner is shown what it will cover. It can't replace a yes to a later version, or be to a version before one that they've said no to, even once that no has been answered.
- A second yes to the same version, current or not, is logged in place of the first if it covers a topic that the first doesn't, or answers a no. Otherwise it's refused as already logged.
- Taking back a yes leaves the person with none, so they're asked about all their topics again.
- There's no message for someone while a no of theirs stands.

### Asks
- An ask or a no is about the current version, so it's refused before the first proposal, or if the version that it was begun on has been replaced. Each goes in the history, with how it was given and any note.
- An ask is for someone who is left to ask, even if a no of theirs stands. Asking again replaces it.
- The dialog offers a week from the planner's today to reply by, or the day before the wedding if that's sooner. A day that isn't before the wedding is refused with "Choose a day before the wedding." Any other day can't have passed, so no ask can be logged once the wedding's eve has passed.
- Their card says "Waiting for a reply by Mar 8, 2027". Once that day has passed, as a wedding's date does, the reply is overdue: they're no longer waiting, and it says "No reply by Mar 8, 2027".
- An ask ends when their yes stands, they say no, a topic joins their list or comes back to it, a topic on their list is revised, or the wedding is on its day or earlier, even if they have no say in the date. Nothing else ends it, and undoing what ended it doesn't bring it back.
- Someone who is waiting blocks the booking, but is left out of the number beside To ask, and of the book's "People to ask". The banner names them last: "Still to ask about version 2: Hugo. Waiting to hear from Mia and Leo." A sentence that would name nobody is left out.
- An inquiry where someone is left to ask, and all of those are waiting, is at the end of To ask, under "Waiting for replies", in the usual order.

### Noes
- A no names one or more of the topics that the person has a say in, and its note is their reason.
- If their yes stood, the no takes it back, and the history has a line for that too. A yes that didn't stand is kept.
- A no is open until a yes of theirs is next logged, even to the very version that they refused. That answers all their noes for good, even if it doesn't stand or is later taken back.
- Their card shows each open no, with its reason. Its topics stay on their list, even if they lose their say in them.
- An open no stands whenever any topic that it names has the value that was refused, even after changing and changing back. Any revision of the venue counts as another value. While it stands, its card adds "Still the same", and the preview of a revision says "Said no to this" of anyone whose no would stand.
- For a topic that an open no names, their message gives the value that they last refused, in place of the agreed one. It never gives the reason.
- Their latest open no can be taken back, and then the one before it. It then counts for nothing, and doesn't bring back a yes that it took back.

### A director's cautions
- No caution blocks a booking or hides another, and a closed inquiry has none. They come in this order: a reopening, another booking at the same venue on the same day, topics that nobody has a say in, people who were renamed or taken off, lost topics, and noes.
- Until it's booked again, an open inquiry has a caution for its booking's latest reopening, with the name and note that the history has: Dee reopened this booking: “Leo rang to call it off.” With no note, or a blank one, it's "Dee reopened this booking." It outlasts revisions, and closing and reopening the inquiry.
- There's a caution for each refused value that the current version has, and each version that it was refused in, even if that person has since agreed or been taken off. It gives their latest name.
- For a double booking or a no, two venues are the same if they would be as names, or would be without their spaces and punctuation. A backtick or an accent that's typed for an apostrophe counts as punctuation, and any other symbol, such as +, doesn't.

### Reopening and handing over
- Reopening keeps every yes.
- A director can reopen a booking after its date has passed. The dialog then says "This wedding's date has passed. Once reopened, it can only be booked again for a new date."
- To revise a colleague's inquiry, a director first has to take it over.
- An inquiry can only be handed to someone who has accepted their invitation and isn't disabled.
- Each inquiry that would be on a disabled colleague's To ask is on every director's, in the usual order among their own, and its people count in the number beside the link. A director can hand it over from there. One that's ready is on To confirm alone.
- While its planner is disabled, an open inquiry says "Ann's account is disabled. A director has to hand this inquiry over." That's on To ask, and on its own screen for everyone.

### The book and its search
- The book marks each open inquiry where a reply is overdue, and each where a no stands.
- In its totals, "People to ask" leaves out inquiries that are closed, have no proposal or whose date has passed. "Booked ahead" adds up the bookings whose date hasn't passed.
- A search is also tried as a phone number if it has at least four digits, and otherwise only spaces, plus signs, hyphens, dots and round brackets. It matches a phone whose digits contain its digits, in one run. Digits are 0 to 9.
- A search that has an @ is also tried as an email. It matches one that contains it as it's saved, whatever the case, and ignoring spaces at the search's ends.
- For both, invisible characters in the search are ignored, and a non-breaking space or hyphen counts as a plain one, since a number that's copied from a phone often has them.
- An inquiry that's found this way is listed once, with whatever else the search finds, even if it's booked or closed. Under the couple, it has a line for each person who matched, in the order of their cards, with the phone or email as it's saved: "Hugo: (415) 555-0142".
- Until the phones and emails have come from the server, the book lists what the rest of the search finds, and says "Still looking through phones and emails…" under the table.
