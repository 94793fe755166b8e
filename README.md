# Three Weighings

A heaviest tomato contest. Each grower gets three official weighings a season, and every new one wipes out the last. A live board shows the weights, the attempts left, the time until closing, who is stuck and who could still pass the leader. [NOTES.md](NOTES.md) has the rules, and the questions that the brief left open.

## Starting it
    ADMIN_EMAIL=you@example.com ADMIN_PASSWORD=a-long-password stet run --watch

Open http://127.0.0.1:8081 and sign in with those. You're the organizer, so set your name, open a season, and appoint stewards under People. Growers create their own accounts. `stet run` prints codes and invitations instead of mailing them. The built server does that only with SMTP=log. It needs Node 22.15 or later.

    stet prove --thorough             # proves the claims
    stet test --thorough --scripts    # runs the tests, and opens the built app in Chromium

## What's proved
No call to the server can break these, and each is checked again as a change is saved (src/rules.stet):
- Nobody gets a fourth attempt, or declares while their last is unweighed.
- Only the grower declares, and a declaration is never withdrawn or rewritten.
- Only a steward other than the grower enters a weight, and only for a declared attempt.
- A weighing stays on record. Only its steward can correct it: once, within an hour, and before the grower's next declaration.
- Nothing in a season changes from closing on, and closing doesn't move once anyone has declared.
- Only an organizer opens or edits a season, and a new one opens only after the last has closed.

These are proved of the functions that decide them:
- A steward's weight for someone else's waiting attempt is always accepted before closing, and is saved as given.
- A declaration that succeeds adds just the attempt that the grower was shown, unweighed.
- A grower's figure is their latest attempt's weight, or zero if that's unweighed.
- Given each grower's attempts, the places and the marks Leader, Stuck and Could pass are right, and nobody who could win is marked Can't win.

The proofs trust Stet's store, its accounts and the server's clock.

## What's only tested
- Gathering a season's growers into the board, its order, the countdown, and all that the page shows.
- That a fair declaration or correction is accepted, and that a declaration from an outdated screen isn't.
- Races, lost replies, crashes and restarts.
- Accounts, unique names, the stewards' mail, and that only organizers see email addresses.

The app can't tell whether a tomato was still on the vine when it was declared, or whether two accounts are one person. So everyone can see who weighed each attempt.

## Finding your way
- src/ is the server. Start at state.stet and rules.stet, then access.stet for who may do what, and scorecard.stet and standing.stet for the scoring. No table is private, since everyone who is signed in may see the whole contest.
- site/src/ is the page, which starts in app.stet. share/ has what both sides use.
- The page uses Stet's look, data table, dialogs, menus, toasts, icons, avatar and relative times. It leaves out tabs, since each screen has an address, tooltips, since marks have to be readable on a phone, and the combobox, since its only list has three roles.

## Putting it online
For a hosting service, run `stet release --verify --target x86_64-linux-gnu` and then `stet deploy docker`, which adds a Dockerfile and out/backup. Ship everything in out/, and give it these settings. `stet doc DEPLOY BACKUPS` has the rest.
- HOST=0.0.0.0 serves other machines, and PORT is 8080 by default. HOSTS lists the names that people call it by, separated by commas, such as notes.example.com or a router's nas.lan or nas.fritz.box. The server refuses any other, apart from an address or a local name such as localhost.
- STET_BEHIND_PROXY=https says that a proxy in front of it handles TLS. With no proxy, as on a local network, set it to `none`. Passwords and cookies then travel unencrypted.
- DATA is the folder that it saves in, which has to be on a disk that lasts. After the first start, set DATA_THERE=1, so that it won't start empty if that disk is missing. Back it up with `out/backup --from FOLDER --to NEW_FOLDER`, and never with cp.
- ADMIN_EMAIL and ADMIN_PASSWORD add an organizer. Use an address that's yours, since its mail can reset the password. Any organizer can demote or disable the others, and if none can sign in, a new address adds another.
- SMTP is the mail relay's HOST:PORT, and SMTP_LOGIN is user:password@HOST if it needs a login. MAIL_FROM is the sender's address, and SITE_URL is where a mail's links lead.
