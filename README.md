# Yes to the Same Wedding

A wedding agency's inquiry book. Planners record a wedding's decision makers, the topics that each has a say in, and each version of the proposal. They log who has been asked, who said no and who agreed to which version, and the app lists what has changed for each person since their yes, with a message that's ready to send. A director confirms the booking once nobody is left to ask. NOTES.md has the rules.

The book's search also finds an inquiry by a decision maker's phone number, from four digits or more, or by a part of their email that has the @. **If a search has more than ten digits, only its last ten count,** so that a country code does no harm. A planner finds their own inquiries that way, and a director finds any.

A director is cautioned about another booking at the same venue on the same day, and about a no to the venue, whatever its case, spaces and punctuation. **Any other spelling counts as another venue,** such as "Saint" for "St" or "and" for "&", and gets neither caution.

## Starting it
    ADMIN_EMAIL=you@example.com ADMIN_PASSWORD='a long password' stet run --watch

Open http://127.0.0.1:8081, and sign in with those. You're the first director, and invite everyone else from Team. Until mail is set up (below), each invitation's link is printed. The server also starts with no settings, but then nobody can sign in. Any director can demote or disable another, which ends the invitations that they sent and that haven't been accepted.

**An invitation from before January 2027's update has no known sender, so it stays** when a director is removed. Delete it from Team, or send it again to make it yours.

**Back up before deploying the update that added asks and noes.** It opens earlier data as it is, but an earlier release may refuse data that it has written to.

`stet test` runs the tests, which need Node 22.15 or later, and `stet prove` checks the proofs.

## What's proved
A decision maker's *topics* are what they have a say in, and their *list* is what they still have to hear. A yes *stands* while it counts for the current version. A no is *open* until their next yes answers it.

Of every change that the server can save, with no way to opt out (src/state.stet and src/changes.stet):
- Only an inquiry's planner changes its proposal, its people, or their asks, yeses or noes, and only while it's open.
- A version is never edited or removed, and adding one doesn't change which version anyone said yes to.
- Logging or taking back a yes or a no, or logging an ask, adds a line to the history that names that person and that version. So an edit of one person can't quietly give a yes to another.
- A new yes covers just the topics that they then have. It's never to a version that's yet to come, or to one before a version that they said no to.
- An ask or a no is always about the current version. Only someone's latest open no can be taken back.
- A no is answered by their next yes and by nothing else. Unless it's taken back, it stays with the inquiry, even if its person is taken off.
- Renaming someone, changing their topics or taking them off adds a line that says so. What they had a say in at each version is never rewritten.
- A booking is always of the current version, with at least one decision maker and a standing yes from each.
- A date that has passed isn't proposed or confirmed. When it counts as passed is only tested.
- Only a director confirms a booking, reopens one, or hands an inquiry over. Only they or its planner can close or reopen an inquiry, or change contact details.
- Each booking, closing and reopening adds a line to the history that says which it was.
- Taking someone off erases their phone and email from the book. A copy can stay in the server's files for about two days, and in any backup.
- An inquiry is never deleted, and each change to one adds to its history. A change of phone or email adds a line too, but no proof or test checks that.
- A line in the history is never rewritten. It has the time, and its author's account, name and role as they then were.
- Only a director sets someone else's name. When people change their own, the old one is kept on record.

Of whether a yes stands (src/agreement.stet):
- A yes survives a revision exactly when none of that person's topics changed. Changing their topics doesn't revive one that a revision has ended.
- Changing someone's topics and changing them back, with no revision, yes or no in between, makes no difference to their list.
- If someone's yes stands, they have no open no, and they said yes to the present value of every topic of theirs. A new yes to the current version always stands.
- Someone's list has these, and nothing else:
  - If they have no yes, all their topics.
  - If they have one, each topic that has since changed while it was theirs. It also has each topic of theirs that the yes didn't cover, or that has since changed while it wasn't theirs.
  - Each topic that an open no of theirs names.
- A no stands exactly when a topic that it names has the value that was refused.
- A no takes back a yes that stood, and keeps one that didn't. That's proved of the rule, and it's only tested that the server follows it when a no is logged.

Of whether someone is waiting (src/waiting.stet and src/inquiry.stet):
- Someone has a day to reply by only if they're left to ask, and were asked about everything on their list, with its present value. That day is always before the wedding.
- A revision ends an ask exactly when it changes a topic that's theirs or on their list, or moves the wedding to the ask's day or earlier.
- An ask also ends when their yes stands, they say no, or a topic joins their list. An ask that has ended never comes back. That the server ends no other ask is only tested.

Of what the server answers:
- An inquiry's screen is sent each decision maker's own yes, list, open noes and day to reply by, and whether the yes and each no stand (src/standing.stet and src/details.stet).
- That list has each topic once. A new value is the current version's, and an old one is from the version that they said yes to. For "changed and changed back", the value in between is one that was proposed since their yes. That it's the latest such value is only tested.
- The screen is sent every line of the history, with the name and role that the line was signed with (src/history.stet).
- A logged yes or no goes to the person, the version and the topics that the planner named. An ask goes to that person, for the current version and their list, with the day that was named (src/yeses.stet, src/noes.stet and src/asks.stet).
- Logging any of those, taking one back or editing a person changes nobody else on the inquiry. Taking back a no leaves their yes as it is (the same files, and src/deciders.stet).
- A yes is refused as already logged only if it would make no difference to that person's list (src/yeses.stet).
- What's booked is the version that the director saw (src/bookings.stet).
- A booking, closing or reopening is saved only if it was sent with the present count of those in the inquiry's history. That the count takes in every such line, and that a dialog sends the count that it opened with, are only tested (src/bookings.stet and src/filing.stet).
- The director's cautions had a line for every no to a value being booked, even if it has been answered or its person taken off. A no that was taken back has none. The line's wording, and that there's none for a value that wasn't refused, are only tested (src/objections.stet).
- The check on who may revise, confirm, close, reopen or hand over passes exactly when NOTES.md allows it. The check before a booking passes exactly when the version is current, its date hasn't passed, and there are decision makers who all agree (src/access.stet and src/readiness.stet).
- To ask is picked from exactly the user's own open inquiries and, for a director, those of disabled colleagues. Finding who is disabled, and which of those inquiries are then listed, are only tested (src/access.stet).
- An inquiry's screen is refused only if there's no such inquiry (src/details.stet).
- Saved contact details are only read for the inquiry's planner or a director. For anyone else, they make no difference to the inquiry's screen, or to a refusal of it (src/privacy.stet).
- The book's search is only sent phones and emails that are saved now, of people who are still on their inquiry, each under their own name. A planner is sent none from a colleague's inquiry (src/contacts.stet).
- If the user can read someone's details on their card, the search is sent them too, even for a booked or closed inquiry. That their planner and the directors can read them, and the order of the people, are only tested (src/contacts.stet and src/access.stet).

Of the book's search, on the page (site/src/book_table.stet):
- Adding the matches by phone or email doesn't drop, move or repeat a row, or take away any text that a search could find it by. What matches, and which rows the table then lists, are only tested.

### Where the proofs stop
- Apart from that last rule, they end at the server's reply. So what a screen shows of it, such as the director's cautions, is only tested.
- They take Stet's store and accounts on trust. Any call, even for an inquiry's screen, can be turned away because its user is signed out or the store is too busy.
- They count a venue as the same only if it's spelled exactly the same. It's only tested that a stray space or a hidden character doesn't end a yes, and that a change of case, spaces or punctuation hides neither a no nor a double booking from the director.
- They don't cover what the first release saved, whose upgrade is only tested. It didn't record when a topic was someone's, so a yes that it ended over a slip stays ended. Its lines in the history have no role, and show their author's earliest name on record.
- Nothing can check that a person was really asked, or said the yes or no that a planner logs, or that a no which is taken back was a mistake.
- Nor can anything check that a change of name or topics is only a correction, and a yes follows its person through those. That the director is told of each new name and lost topic since the first proposal is only tested.

## What's checked on every save, and not proved
- Nobody takes a name that a colleague has or had. Some different letters still look alike, such as I and l, so a director's lines also have a badge, which no name can give.
- A new name, title or venue shows on a screen, and in the order that it was typed.
- Nobody adds over 1,000 lines to one inquiry's history, or has over 100 former names.
- No two people on an inquiry share a name or an id. The proofs about adding someone and taking them off rest on a check of their id in those calls.
- A new invitation is on record as its sender's, and none is left open whose sender is on record and has been disabled or made a planner.
- A director doesn't invite themselves, or withdraw their own invitation. The proof that old names are kept rests on that.

## What's only tested
- Everything else on the page, including how values are written on a card and in a message, the totals, the preview of a revision, the banner, and the warning before a past booking is reopened.
- Which searches are tried as a phone number or an email, what they match, and that an open book stops finding one that has changed. Drawn numbers are compared with a plain search, digit by digit (site/src/contact_search.tests).
- Which day the dialog for an ask offers, that the day can't have passed, when it's overdue, and that a no names only that person's topics.
- That a fair call is saved from start to end, and that terms, names and topics are saved as they were typed.
- The history's wording and order, that a line is only added for something that happened, and that it's the right line for a revision, a new person, a new title or a handover.
- Which inquiries are in the book and on each desk, their counts, the book's marks, which are waiting for replies, and a director's other cautions. Drawn edits check that whoever had a say has agreed or is named in one (src/bypassed.tests). Drawn runs check the caution about a reopening (src/filing_by_hand.tests), and drawn spellings the two about a venue (src/cautions.tests). Other runs check that every open inquiry is on the desk of someone who can sign in, and which have the notice that their planner is disabled (src/desk_by_hand.tests).
- That no other reply gives a colleague a family's phone or email, that visitors see nothing, and that only a director invites people or changes their accounts.
- That removing a director ends no invitations but theirs, and that an ended one's link is refused. Drawn runs check that against a list on paper (src/invitations.tests).
- Screens that are out of date, two people acting at once, lost replies, crashes and restarts. Drawn runs try each unfinished booking, closing and reopening after every later one (src/filing_by_hand.tests).

Each person's list, ask, noes, card and message, the cautions about their noes, and the booking, are compared with a planner who works on paper (src/planner_on_paper.tests, whose tests are in src/standing.tests). She revises, changes topics, logs asks and noes, logs yeses on time or late, and takes yeses and noes back.

## Reading the code
Start with src/agreement.stet, which decides whether a yes or a no stands, and src/waiting.stet, which does that for an ask. src/state.stet has what's saved and its rules, and src/access.stet says who may do what. Most other files in src/ export what the screens in site/src/ call, and share/ is for both sides. The book's screen loads every inquiry, which suits up to a few thousand. It only loads the contact details that the user may see while the search looks like a phone number or an email, and matches them on the page.

The page uses Stet's look, data table, dialogs, menus, toasts, tooltips, avatars and icons. It leaves these parts:
- extra/diff_view compares prose and code, where a change here is one of four values.
- widgets/combobox is for long lists. A venue is free text, and a team fits in a select.
- widgets/tabs would hide the versions and the history, which a director reads beside the yeses.

## Putting it online
Stet's pages are experimental.

For a hosting service, run `stet release --verify --target x86_64-linux-gnu` and then `stet deploy docker`, which adds a Dockerfile and out/backup. Ship everything in out/, and give it these settings. `stet doc DEPLOY BACKUPS` has the rest.
- HOST=0.0.0.0 serves other machines, and PORT is 8080 by default. HOSTS lists the names that people call it by, separated by commas, such as notes.example.com or a router's nas.lan or nas.fritz.box. The server refuses any other, apart from an address or a local name such as localhost.
- STET_BEHIND_PROXY=https says that a proxy in front of it handles TLS. With no proxy, as on a local network, set it to `none`. Passwords and cookies then travel unencrypted.
- DATA is the folder that it saves in, which has to be on a disk that lasts. After the first start, set DATA_THERE=1, so that it won't start empty if that disk is missing. Back it up with `out/backup --from FOLDER --to NEW_FOLDER`, and never with cp.
- ADMIN_EMAIL and ADMIN_PASSWORD add a director. Use an address that's yours, since its mail can reset the password. If no director can sign in, a new address adds another.
- SMTP is the mail relay's HOST:PORT, and SMTP_LOGIN is user:password@HOST if it needs a login. MAIL_FROM is the sender's address, and SITE_URL is where a mail's links lead.
