# Three Weighings

Three Weighings is a web app for running a heaviest tomato contest. Each grower gets three official weighings a season, and every new one wipes out the last, even if it's lighter. A live board shows the weights, the attempts left and who could still pass the leader, so that growers can decide whether to risk another.

A **grower** declares an attempt before picking, and a **steward** then enters its weight. An **organizer** opens the seasons, appoints the stewards and rules on protests. Organizers can weigh too, but can't compete. [NOTES.md](NOTES.md) has the full rules.

## Running a contest
You need Stet, and Node 22.15 or later. Start the server from this folder:

    ADMIN_EMAIL=you@example.com ADMIN_PASSWORD=a-long-password stet run --watch

1. Open http://127.0.0.1:8081, and sign in with that email and password. You're the organizer.
2. Press **Open a season**. Name it Summer, choose a closing time next week, and press **Open it**.
3. Open the same address in a private window, and press **Create an account**. Give the email ann@example.com, the name Ann and the password another-long-one, and press **Join**.
4. `stet run` prints mail instead of sending it, so copy Ann's code from the terminal into **Code**, and press **Join** again.
5. As Ann, press **Enter this season**, then **Declare attempt 1 of 3**, and then **Declare**.
6. As the organizer, go to **Scale**. Type 1284 beside Ann, press **Weigh**, and then press **Enter 1,284 g**.

Ann's board now shows her as the Leader, with 1,284 g and two attempts left.

In a real contest, you'd appoint stewards under **People**. A steward can correct a slip once, within an hour. An entrant can protest a weight within 24 hours, even after closing, by pressing its grower's name, and you rule on it under **Protests**. The season closes by itself, and its board then links to prize cards for the top three.

## Limits
Know these before you open a real season.

**Closing and prizes**
- A mistyped closing can't move once anyone has declared, and it blocks the next season until it comes.
- There are no prize cards until the results are final. Any grower's protest holds them up, even one in last place, so leave four days between closing and the prize-giving.
- The server's clock is trusted. If it runs fast, a season closes early. If it's set back by over a minute, to before closing, that season opens again, even if the next has begun. Its unweighed attempts can then be weighed, its deadlines and earlier names come back, and an entrant who has been made an organizer plays on.

**Corrections and protests**
- A correction needs nobody's approval, even if the steward competes. Someone who declares to chase a figure is warned if it could change, but doesn't get their weight back if it does.
- Each attempt has one protest, whoever makes it, so a grower can use up the protest of their own weight. A correction doesn't bring a second one.
- A protest needs an organizer who hasn't entered that season. If none rules within 72 hours, the figure stands.
- An entrant who is made an organizer after closing can't rule, but could disable a protester or demote whoever could. So wait for final results before you promote one.

**People**
- Anyone may join and see the board, and spectators need an account too. Entries are never removed, so someone with many addresses could fill a board for good. A disabled account's weight stays there, and still counts.
- The app can't tell whether a tomato was still on the vine when it was declared, or whether two accounts are one person. So it can't stop an organizer from competing under a second account, or from using the role, other than to rule, just before giving it up to enter.
- Mail that can't be sent for three days is given up, and only the server's log says so. The board still has all that it would have told.

**Names and text**
- Look-alike names are a list, in src/name_looks.stet, and no list is complete. It lets in Torn beside Tom, AnnLee or "Ann Lee." beside Ann Lee, and Latin shapes from a script that it doesn't have. A name that's already saved stays until its owner changes it, and an organizer can tell look-alikes apart by address.
- A new name can't have an invisible character. That means any control, format, ignorable, private-use or unassigned character in Unicode 17, any space but the ordinary and the wide Japanese one, and seven blanks such as U+FFFC. A joiner is allowed inside a word of a script such as Persian, and so is one U+FE0F after an emoji. Emoji that are built with joiners or tags, such as the farmer, are refused. A character that has a shape gets in even if some font draws nothing for it.
- A reason, a variety or a season's name can consist of only U+FFFC or U+2800, and so show nothing.
- A very wide name runs off the dialogs for declaring and weighing on a phone. Cards that are printed offline get a blank last sheet.

## What's proved and what's only tested

    stet prove --thorough             # proves the claims
    stet test --thorough --scripts    # runs the tests, some of them in Chromium

**It's proved that no call to the server can break these rules,** and each is checked again as a change is saved:
- Only the grower declares, never a fourth time, and never while their last attempt is unweighed.
- Only a steward other than the grower enters a weight, and only for a declared attempt. Only that steward corrects it: once, within an hour, and before a ruling or the next declaration.
- Only an entrant protests, only a latest weight, and only within 24 hours of its being entered or corrected. An attempt is protested once at most, and nobody protests rivals more than twice in a season. Only the grower replies, once, to a rival's open protest.
- Only an organizer who hasn't entered that season rules, once, on an open protest. Nobody enters while they're an organizer, or after ruling in that season.
- Each of those steps is saved with its true time, and is never withdrawn or rewritten.
- Only an organizer opens or edits a season, a new one opens only after the last has closed, and closing doesn't move once anyone has declared.
- A closed season takes only protests, replies and rulings, and keeps the names of those who took part.

**It's proved that a fair call is accepted.** That covers entering, declaring, weighing, correcting, protesting, replying and ruling. Each step of an attempt is saved as it was given, and changes no other attempt. A declaration, a protest or a ruling is refused unless it names the figures as they now are.

**It's proved that what the server sends agrees with what's saved:**
- A board has each entrant once, heaviest first, with the right name, figure, place, attempts and marks. The list of seasons names just the leaders or winners.
- A final figure never changes, and nobody who is marked Can't win ever leads afterward. Final results stay final, with the same winners.
- Once the results are final, each grower in the top three places has one prize card that agrees with the board, and nobody else has any.

Two sums on the page are proved too: the weight that it would take to lead, and the time until which a rival's figure can be corrected.

The proofs are about accounts, and not people. They trust Stet's store, its accounts and a clock that doesn't go back, and say nothing of a call that panics, is lost or meets a full disk.

**These aren't proved, but are checked on every change:**
- No two people have the same name, and a new name doesn't look like another, hide a character or mix alphabets. Which names and characters those are is only tested.
- Only an organizer sets someone else's name, and an entrant of the open season isn't made an organizer.
- A reason or a reply has 1 to 200 characters, and isn't blank.

**Everything else is only tested,** partly by playing random seasons against a plain model of the rules. That includes:
- All that the page shows and offers, and that it sends the figure that a protester began with. Layout and printing have only been tried in Chromium.
- That everyone who isn't marked Can't win really could win, and the order of equal weights.
- Accounts, roles, who is mailed what, and that only organizers see email addresses.
- The stewards' and organizers' lists, and that a fair request to open or edit a season is accepted.
- Races, lost replies, crashes, and starting on data that earlier builds saved.
- That a board copes with 50,000 entrants if few have been weighed, and an organizer's list with 25,000 protests.

## Putting it online
For a hosting service, run `stet release --verify --target x86_64-linux-gnu` and then `stet deploy docker`, which adds a Dockerfile and out/backup. Ship everything in out/, and give it these settings. `stet doc DEPLOY BACKUPS` has the rest.
- HOST=0.0.0.0 serves other machines, and PORT is 8080 by default. HOSTS lists the names that people call it by, separated by commas, such as tomatoes.example.com or nas.lan. The server refuses any other, apart from an address or a local name such as localhost.
- STET_BEHIND_PROXY=https says that a proxy in front of it handles TLS. With no proxy, as on a local network, set it to `none`. Passwords and cookies then travel unencrypted.
- DATA is the folder that it saves in, which has to be on a disk that lasts. After the first start, set DATA_THERE=1, so that it won't start empty if that disk is missing. Back it up with `out/backup --from FOLDER --to NEW_FOLDER`, and never with cp.
- ADMIN_EMAIL and ADMIN_PASSWORD add an organizer. Use an address that's yours, since its mail can reset the password. Any organizer can demote or disable the others, and if none can sign in, a new address adds another.
- SMTP is the mail relay's HOST:PORT, or `log` to print mail instead. SMTP_LOGIN is user:password@HOST if the relay needs a login. MAIL_FROM is the sender's address, and SITE_URL is where a mail's links lead.

To allow invitations only, set `anyone_may_join` to `false` in share/joining.stet, and build and deploy again. Organizers then invite everyone under People. Existing accounts stay, so disable any that you don't want.

Back up before you upgrade from a release that had no protests, or that didn't keep a closed season's names. Such a release won't start on the data once a weight has been entered, or someone in a closed season has renamed.

## Working on it
[AGENTS.md](AGENTS.md) shows the way around the code. The page uses Stet's look, data table, dialogs, menus, toasts, icons, avatar and relative times. It leaves out tabs, since each screen has an address, tooltips, since marks have to be readable on a phone, and the combobox, since its only list has three roles.
