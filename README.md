# Yes to the Same Wedding

This is a wedding agency's inquiry book. A booking often depends on both partners and a parent or two, and the proposal keeps changing while they make up their minds. The app keeps track of which version each of them said yes to, so that nobody is booked into a wedding that they didn't agree to.

A *planner* records an inquiry's decision makers, and the *topics* that each has a say in: the date, the venue, the guest count and the price. The planner logs who has been asked, who said no and who said yes. After a revision, the app lists what each person has to hear, and writes a message for the planner to send. A *director* confirms the booking once nobody is left to ask. Only the agency's staff sign in. NOTES.md has the rules in full.

## Booking a first wedding
Start the app from this folder. It saves its data in data/.

    ADMIN_EMAIL=you@example.com ADMIN_PASSWORD='a long password' stet run --watch

1. **Sign in** at http://127.0.0.1:8081 with that email and password. You're the first director, and a director can plan an inquiry too.
2. **Start an inquiry.** Press "New inquiry", type Mia and Leo, and press "Start inquiry". Both partners get a say in everything.
3. **Add a parent.** Press "Add a person", type Hugo, tick "Guest count" and "Price", and press "Add them".
4. **Propose.** Press "Write the first proposal". Enter September 18, 2027 or any other date to come, Alder Barn, 120 guests and 24000 dollars, and press "Propose version 1".
5. **Log the yeses.** On each of the three cards, press "Log their yes" and then "Log the yes". The banner says "Nobody is left to ask about version 1."
6. **Revise.** Press "Revise", change the venue to The Glasshouse, and press "Propose version 2". The banner says "Still to ask about version 2: Mia and Leo." Hugo has no say in the venue, so his card says "Yes to version 1 still stands".
7. **See who has to hear what.** Open "To ask". It lists Mia and Leo, each with "Alder Barn → The Glasshouse", and "Copy message" gives you the words to send. Log their two yeses there.
8. **Confirm.** Open "To confirm", press "Confirm version 2" and then "Book it". The page says "Mia & Leo is booked."

You invite your colleagues from "Team". Until mail is set up, the server prints each invitation's link. Any director can demote or disable another, which ends the invitations that they sent and that haven't been accepted.

## What's proved, and what's only tested
`stet prove` checks the proofs, which cover every input. `stet test` runs the tests, which need Node 22.15 or later.

### The brief's three rules are proved
1. **A yes survives a revision exactly when none of that person's topics changed** (`survives_revision` in src/agreement.stet).
2. **Only an inquiry's planner can revise it,** and only while it's open (`about_revisions` in src/rules.stet).
3. **A director can't confirm a version that has been replaced, or that lacks someone's agreement** (`State.invariants` in src/state.stet). Nobody else can confirm at all.

The last two are proved of every change that the server can save, including any that's added later.

### What else is proved
**Agreement.** If someone's yes stands, they have no open no, and they said yes to the present value of every topic of theirs. Their list has exactly what they still have to hear, and an inquiry's screen is sent each person's own list, with true old and new values. A logged yes, no or ask goes to the person and the version that the planner named, and changes nobody else. Nobody is waiting unless they were asked about everything on their list, for a reply before the wedding. How a card or a message words all this, and when a reply is overdue, are only tested.

**Booking.** What's booked is the version that the director saw, and their cautions had a line for every no to one of its values that wasn't taken back. The other cautions are only tested. A date that has passed isn't proposed or confirmed, though when it counts as passed is only tested. A booking, closing or reopening is saved only if its screen had the history's present count of those. The counting, and which count a dialog sends, are only tested.

**The record.** No version or line of the history is ever rewritten, and no inquiry is deleted. Each change to an inquiry adds a line, with the time and its author's name and role. It takes a line that says so of that person to log their yes, no or ask, to take back a yes or a no, to rename them, to change their topics or to take them off. Each booking, closing and reopening has its line too. The lines' wording and order, and the line for a new phone or email, are only tested.

**Access.** The check on who may revise, confirm, close, reopen or hand over passes exactly when NOTES.md allows it. Saved phones and emails are read or changed only for the inquiry's planner or a director, and make no difference to the inquiry's screen that anyone else is sent. The book's search is sent exactly those that the user could read on a card, and taking someone off erases theirs. It's only tested that no other reply gives them away, that visitors see nothing, and that only a director invites people or changes their accounts.

### What's checked on every save, and not proved
A change is refused if it gives someone a colleague's name, gives two people on an inquiry the same name or id, or adds a name, title or venue that doesn't read as it was typed. So is one that goes over the limits on lines and former names, or leaves an invitation open whose recorded sender is no longer a director. A few proofs rest on checks like these: that no person's id is given out twice, and that a director doesn't invite themselves or withdraw their own invitation.

### What's only tested
The proofs end at the server's reply, apart from one that says that matching by phone or email drops no row from the book. So the screens, the totals and what a search matches are only tested. So are the final lists and counts on To ask and To confirm, that a fair call is saved from start to end, and what happens with two people acting at once, lost replies, crashes and restarts.

The main tests compare the app with a planner who works on paper, over generated runs of revisions, changes of topics, asks, noes and late yeses. She is in src/planner_on_paper.tests, and her tests are in src/standing.tests. src/desk_by_hand.tests, src/filing_by_hand.tests and src/invitations.tests do the same for the desks, reopenings and invitations. src/readme.tests follows the example above.

The proofs take Stet's store and accounts on trust, and count two venues as the same only if they're spelled exactly alike. They don't cover the upgrade of what the first release saved. Nothing can check that a person really said what a planner logs, or that a change of name or topics is only a correction.

## Limits

### The search
- A search by phone needs four digits, and **only its last ten count.** That drops the country code of a ten-digit number, as in the US. It fails where nine digits follow a national 0, as in France and Australia: `+33 6 12 34 56 78` doesn't find `06 12 34 56 78`. Search for the last six or so digits instead.
- **An email with an accented domain isn't found as it was typed.** `leo@münchen.de` is saved and shown as `leo@xn--mnchen-3ya.de`, so search for `leo@`.
- A planner finds only their own inquiries by phone or email. For a colleague's caller the book just says "No results", and they have to ask a director.
- `$24,000` finds nothing, though `24,000` does. Nor does a phone number that's written with en dashes.
- Whatever is searched for goes in the page's address, and so in the browser's history.

### Yeses, noes and cautions
- A yes that's logged by mistake answers that person's noes for good, even if it's taken back. Only the history and the director's cautions still have them.
- A no that's taken back isn't among the cautions, and nor is a colleague's note. Only the history has those, and To confirm doesn't show it.
- A booking that's reopened goes straight back to To confirm if its date hasn't passed, with a caution that says so.
- The cautions about a venue ignore its case, spaces and punctuation. **Any other spelling counts as another venue,** such as "Saint" for "St" or "and" for "&", and hides a double booking or a no.
- Someone who lost a topic after it had changed is still told its latest value. To log their no to that, the planner has to give them the topic back first.

### The history
- **A new relation has no line of its own when it's saved with a new name or new topics.** Saved alone, it adds "updated the details of Hugo".
- Each person can add up to 1,000 lines to one inquiry's history, counting every kind of change. After that they can't change it, so a director hands it over.
- A phone or email that's erased can stay in the server's files for about two days, and in any backup.
- Some different letters look alike, such as I and l, so two colleagues' names can too. A director's lines also have a badge, which no name can give. Nobody can have over 100 former names.

### The screens
- Prices are in US dollars, and are typed in digits. Chromium turns "26k" into $26, nothing asks about so large a fall, and a version can't be removed.
- Escape closes a dialog and drops what was typed in it.
- Team still says "Invited" after an invitation has expired, which takes a week. Send it again.
- On a narrow phone, To confirm can scroll sideways for a couple with very long names.
- The book loads every inquiry, which suits up to a few thousand. Very large inquiries take a lot of disk: one with 990 versions and one with 1,000 people took 2.7 GB while they were being entered.

## Reading the code
Start with src/agreement.stet, which decides whether a yes or a no stands, and src/waiting.stet, which does that for an ask. src/state.stet has what's saved, src/rules.stet has the rules that every change has to pass, and src/access.stet says who may do what. src/cautions.stet lists a director's cautions in their order. Most other files in src/ export what the screens in site/src/ call, and share/ is for both sides. Tests sit beside the code, and their shared helpers are in src/helpers.tests.

The page uses Stet's look, data table, dialogs, menus, toasts, tooltips, avatars and icons. It leaves these parts:
- extra/diff_view compares prose and code, where a change here is one of four values.
- widgets/combobox is for long lists. A venue is free text, and a team fits in a select.
- widgets/tabs would hide the versions and the history, which a director reads beside the yeses.

## Putting it online
Stet's pages are experimental, and this app hasn't been tried with a release build, a backup or a real mail relay.

For a hosting service, run `stet release --verify --target x86_64-linux-gnu` and then `stet deploy docker`, which adds a Dockerfile and out/backup. Ship everything in out/, and give it these settings. `stet doc DEPLOY BACKUPS` has the rest.
- HOST=0.0.0.0 serves other machines, and PORT is 8080 by default. HOSTS lists the names that people call it by, separated by commas, such as notes.example.com or a router's nas.lan or nas.fritz.box. The server refuses any other, apart from an address or a local name such as localhost.
- STET_BEHIND_PROXY=https says that a proxy in front of it handles TLS. With no proxy, as on a local network, set it to `none`. Passwords and cookies then travel unencrypted.
- DATA is the folder that it saves in, which has to be on a disk that lasts. After the first start, set DATA_THERE=1, so that it won't start empty if that disk is missing. Back it up with `out/backup --from FOLDER --to NEW_FOLDER`, and never with cp.
- ADMIN_EMAIL and ADMIN_PASSWORD add a director. Without them, nobody can sign in to a new server. Use an address that's yours, since its mail can reset the password. If no director can sign in, a new address adds another.
- SMTP is the mail relay's HOST:PORT, and SMTP_LOGIN is user:password@HOST if it needs a login. MAIL_FROM is the sender's address, and SITE_URL is where a mail's links lead.

### Updating from an earlier release
- **Back up first.** This release opens earlier data as it is, but one from before asks and noes were added may refuse data that it has written to. A tab that's left open across an update may have to be reloaded.
- **An invitation from before January 2027's update has no known sender, so it stays** when a director is removed. Delete it from Team, or send it again to make it yours.
- The first release didn't record when a topic was someone's, so a yes that it ended over a slip stays ended. Its lines in the history have no role, and show their author's earliest name on record.
