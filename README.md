# Yes to the Same Wedding

A wedding agency's inquiry book. Planners record a wedding's decision makers, the topics that each has a say in, and each version of the proposal. They log who agreed to which version, and the app lists what has changed for each person since their yes, with a message that's ready to send. A director confirms the booking once nobody is left to ask. NOTES.md has the rules, and the open questions.

## Starting it
    ADMIN_EMAIL=you@example.com ADMIN_PASSWORD='a long password' stet run --watch

Open http://127.0.0.1:8081, and sign in with those. You're the first director, and invite everyone else from Team. Until mail is set up (below), each invitation's link is printed. The server also starts with no settings, but then nobody can sign in. Any director can demote or disable another.

`stet test` runs the tests, which need Node 22.15 or later, and `stet prove` checks the proofs.

## What's proved
Of every change that the server can save (`State.rules` and `State.invariants`, in src/state.stet):
- Only an inquiry's planner changes its proposal, its people or their yeses, and only while it's open.
- A version is never edited or removed, and adding one doesn't move anyone's yes.
- A booking is always of the current version, with at least one decision maker and a standing yes from each.
- Only a director confirms a booking, reopens one, or hands an inquiry over. Only they or its planner can close or reopen an inquiry, or change contact details.
- An inquiry is never deleted. Each change to one adds to its history, under the account that made it, and the history is never rewritten.

Of the functions that decide (src/agreement.stet, src/readiness.stet and src/access.stet):
- A yes survives a revision exactly when none of that person's topics changed. Changing their topics doesn't revive one that a revision has ended.
- Someone whose yes stands said yes to what the current version has, in every topic of theirs.
- The topics that someone has to hear about are exactly those that are new to them, or have changed while theirs since their yes.
- The check before a booking passes exactly when the version is current, its date hasn't passed, and there are decision makers who all agree.
- Saved contact details are only read for the inquiry's planner or a director.

The proofs take Stet's store and accounts on trust.

## What's only tested
- Everything on the page, including the old and new values that it shows for a change, the messages, the totals and the preview of a revision.
- That a call saves what was asked for, such as the right version for a yes, and that the history describes it correctly.
- When a date counts as passed, and the cautions that a director is shown.
- That no reply gives a colleague a family's phone number, and that visitors see nothing.
- Screens that are out of date, two people acting at once, lost replies, crashes and restarts.

Two more rules are checked on every save, and not proved: only a director sets someone else's name, and someone who is taken off an inquiry leaves no contact details. Nothing can check that a person really said the yes that a planner logs.

## Reading the code
Start with src/agreement.stet, which decides whether a yes stands. src/state.stet has what's saved and its rules, and src/access.stet says who may do what. Most other files in src/ export what the screens in site/src/ call, and share/ is for both sides. The book's screen loads every inquiry, which suits up to a few thousand.

The page uses Stet's look, data table, dialogs, menus, toasts, tooltips, avatars and icons. It leaves these parts:
- extra/diff_view compares prose and code, where a change here is one of four values.
- widgets/combobox is for long lists. A venue is free text, and a team fits in a select.
- widgets/tabs would hide the versions and the history, which a director reads beside the yeses.

## Putting it online
Stet's pages are experimental.

For a hosting service, run `stet release --verify --target x86_64-linux-gnu` and then `stet deploy docker`, which adds a Dockerfile and out/backup. Ship everything in out/, and give it these settings. `stet doc DEPLOY BACKUPS` has the rest.
- HOST=0.0.0.0 serves other machines, and PORT is 8080 by default. HOSTS lists the names that people call it by, separated by commas, such as notes.example.com or a router's nas.lan or nas.fritz.box. The server refuses any other, apart from an address or a local name such as localhost.
- STET_BEHIND_PROXY=https says that a proxy in front of it handles TLS. With no proxy, as on a local network, set it to `none`. Passwords and cookies then travel unencrypted.
- DATA is the folder that it saves in, which has to be on a disk that lasts. After the first start, set DATA_THERE=1, so that it won't start empty if that disk is missing. Back it up with `out/backup --from FOLDER --to NEW_FOLDER`, and never with cp.
- ADMIN_EMAIL and ADMIN_PASSWORD add a director. Use an address that's yours, since its mail can reset the password. If no director can sign in, a new address adds another.
- SMTP is the mail relay's HOST:PORT, and SMTP_LOGIN is user:password@HOST if it needs a login. MAIL_FROM is the sender's address, and SITE_URL is where a mail's links lead.
