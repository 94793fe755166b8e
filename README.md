# Three Weighings

A heaviest tomato contest. Each grower gets three official weighings a season, and every new one wipes out the last. A live board shows the weights, the attempts left, the time until closing, who is stuck and who could still pass the leader. A grower can protest a weight, and an organizer with no stake rules on it. The top three get prize cards to print. [NOTES.md](NOTES.md) has the rules.

## Starting it
    ADMIN_EMAIL=you@example.com ADMIN_PASSWORD=a-long-password stet run --watch

Open http://127.0.0.1:8081 and sign in with those. You're the organizer, so set your name, open a season, and appoint stewards under People. Organizers can weigh and rule on protests, but can't compete. Growers create their own accounts. `stet run` prints codes and invitations instead of mailing them. The built server does that only with SMTP=log. It needs Node 22.15 or later.

    stet prove --thorough             # proves the claims
    stet test --thorough --scripts    # runs the tests, and opens and prints from the built app in Chromium

## Running a contest
Know these limits before you open a season.
- **A correction needs nobody's approval.** The steward who weighed has one, within the hour, even if they compete. The remedy is a protest, within 24 hours, even after closing. Someone who declares to chase a figure is warned if it could be corrected or is under protest, and doesn't get their weight back if it changes.
- **A protest needs an organizer who hasn't entered that season.** If none rules within 72 hours, the figure stands, so watch Protests in the menu. An entrant who is made an organizer after closing can't rule, but could disable a protester or demote whoever could. So wait for final results before you promote one.
- **Each attempt has one protest, whoever makes it.** If that comes before a correction, the corrected figure can't be protested again, though the open protest covers it.
- **Prize cards wait for final results.** A closed season's board links to them, but there are none while it's Provisional. That can last four days after closing, so leave that long before the prize-giving.
- **Anyone may join, and entries are never removed.** Someone with many email addresses could fill a board for good. Disabling an account leaves its row there, and its weight still counts. Only people who are signed in see the board, but that's anyone who joins, and spectators need an account too.
- **Look-alike names are a list,** in src/name_looks.stet, and no list is complete. It lets in Torn beside Tom, AnnLee or "Ann Lee." beside Ann Lee, and Latin shapes from a script that it doesn't have. Look-alikes that are already saved stay until their owners change them. An organizer can tell them apart by address, under People.
- **A character counts as invisible if Unicode gives it no shape.** That's any control, format, ignorable, private-use or unassigned character, any space but the ordinary one and the wide Japanese one, and seven blanks that src/name_looks.stet lists, such as U+FFFC. A new name can't have one, apart from a joiner inside a word of a script such as Persian, and a U+FE0F that colors an emoji. The rule doesn't look at fonts, so a character that has a shape gets in even if some font draws little or nothing for it. It also refuses emoji that are built with invisible joiners or tags, such as the farmer or the flag of Wales, and anything that's newer than Unicode 17.
- **Mail that can't be sent for three days is given up,** and only the server's log says so. The board still has everything that it would have told.
- **The server's clock is trusted,** so keep it right. If it runs fast, a season closes early. If it's set back by over a minute, to before closing, that season opens again, even if the next has begun. An attempt that counted as zero can then be weighed, a deadline for a protest or a ruling can come back, an entrant who has been made an organizer plays on, and anyone who renamed in between has their earlier name in the results.

**To allow invitations only,** set `anyone_may_join` to `false` in share/joining.stet, and then build and deploy again. Organizers then add everyone with Invite someone, under People. Existing accounts stay, so disable any that you don't want.

## What's proved
No call to the server can break these, and each is checked again as a change is saved (src/rules.stet):
- Nobody gets a fourth attempt, or declares while their last is unweighed.
- Only the grower declares, and a declaration is never withdrawn or rewritten.
- Only a steward other than the grower enters a weight, and only for a declared attempt.
- A weighing stays on record. Only its steward can correct it: once, within an hour, and before a ruling or the grower's next declaration.
- Only an entrant protests, and only a latest weight, within 24 hours of its being entered or corrected. An attempt is protested once at most, and never if it was weighed before the app had protests. Nobody protests rivals' weights more than twice in a season.
- Only the grower replies, once, and only to a rival's open protest.
- Only an organizer who hasn't entered that season rules, once, and only on an open protest. Whoever has ruled in a season never enters it.
- A protest, a reply or a ruling stays on record as it was made.
- Every declaration, weighing, correction, protest, reply and ruling is saved with the time at which it was made.
- From closing on, a season and its entries don't change, and its attempts take only protests, replies and rulings. So an unweighed attempt stays zero.
- A closed season keeps the names of its growers, its stewards and the organizers who have ruled in it, even if they rename.
- Closing doesn't move once anyone has declared.
- Nobody enters a season while they're an organizer.
- Only an organizer opens or edits a season, and a new one opens only after the last has closed.
- Each attempt belongs to an entrant, and theirs are numbered from 1 with no gap. A start checks this of the saved rows too.

These are proved of each call that plays the contest (src/entries.stet, weighing.stet, protests.stet and rulings.stet):
- Entering is accepted just when the season is open, and the caller has already entered, or isn't an organizer and hasn't ruled in it.
- A declaration is accepted just when the grower may declare, and their screen had the right time of closing, attempt, figure and best rival.
- A weight is accepted just when a steward enters it for someone else's waiting attempt, before closing.
- A correction is accepted just when it's the first, changes the figure, and comes from the steward who weighed, while they still have the role, within the hour, and before closing, a ruling or the next declaration.
- A protest, a reply or a ruling is accepted whenever the rules above allow it, even after closing. A protest or a ruling must also name the current figure, and a ruling's new figure must differ from it.
- A protest is saved only against the figure that it names. That the page names the one that its sender began with is only tested.
- A declaration, a weight, a correction, a protest, a reply or a ruling is saved as given. The rest of that attempt, and every other attempt, entry, season and name, is left alone.

These are proved of what the server sends, against the saved rows as src/ledger.stet reads them:
- A season's board has each entrant once, heaviest first, with their own attempts in that season. Each has all of its figures, and any protest, reply and ending, with who and when.
- The board and the list of seasons give people's current names while a season is open, and afterward the names that it has kept.
- A row's figure is the weight of that grower's latest attempt, after any correction or ruling, or zero if it's unweighed.
- A row's place, attempts left, best rival, offer to declare, and the marks Leader, Stuck, Could pass and Under protest are right. Nobody is marked Could pass unless some weight would pass every rival.
- A final figure never changes. A figure is final once its grower has had all three weighings or the season has closed, and it can't be corrected or protested, and isn't under protest.
- A grower is marked Can't win just when their figure is final, and is zero or lighter than another that's final. They never lead afterward.
- The board and the list of seasons say that a season is provisional just when it has closed and has a figure that isn't final. Final results stay final, with the same winners.
- The list of seasons has every season, and names all of its leaders or winners and nobody else, with their weight.
- A season has prize cards only once its results are final. There's then one for each grower whom its board has in 1st, 2nd or 3rd, in the board's order, and none for anyone else. Nobody has two, or one for a zero.
- A card has the board's name and weight for its grower, the prize for their place, and the variety of their latest attempt. A win is joint just when 1st is shared. The cards come with the season's name and time of closing.

Two things that the page works out are proved (share/ranking.stet and site/src/figure_warnings.stet):
- The weight that it would take to lead is the least that passes every rival. There's none if a rival has 20,000 g.
- The time until which a rival's figure can be corrected is right. If rivals share that figure, it's the latest of their times, and it's never past closing.

All of these proofs have the same limits:
- They don't say what the page shows, or that it lets someone do what the server would accept. That's only tested.
- They're about accounts, and not people. They don't stop a steward from weighing for a second account of their own, or from mistaking one grower for another.
- They trust Stet's store and its accounts, and that the server's clock doesn't go back.
- They say nothing of a call that panics, is lost or meets a full disk.

## What's checked as each change is saved
These aren't proved, but a change that breaks one isn't saved:
- No two people have the same name, and a new name doesn't look like another, hide a character or mix alphabets. Which names look alike, and which characters are invisible, is only tested.
- Only an organizer sets someone else's name.
- A reason or a reply has 1 to 200 characters, and isn't blank. That's checked as a call arrives. REVIEWS.md has two invisible characters that don't count as blank.
- An entrant of the open season isn't made an organizer.

## What's only tested
src/drawn_seasons.tests plays drawn seasons on the real server, with five people, protests, changes of role and name, closings and restarts, and compares each step with a plain model. It and the other tests cover:
- That everyone who isn't marked Can't win really could win.
- All that the page shows, including the "what if", the sentence about a grower's prospects, the warnings of protests, and that no winner is named while a season is provisional.
- That the dialogs open at their top in a short window, and that each row of a board has 24 by 24 pixels to press, whatever its name. These are measured only in Chromium.
- The wording of a prize card, and that it fits a phone and prints alone on one sheet. test/print.mjs counts the sheets on A4, A5 and US Letter. Printing has only been tried in Chromium.
- That a refused protest uses up nothing and mails nobody, and that its page gives the new figure and keeps the reason.
- Whom a record offers a protest or a reply, and its deadline, and what's in an organizer's list of protests.
- That an organizer who first appears after closing is shown by the name that they had at that ruling. That it never changes afterward is proved.
- Starting on a data folder that the last build without protests saved, which is in src/data_before_protests/, and on one with names that are now refused, in src/data_with_odd_names/.
- That the first screen has the newest season, the order of equal figures, the countdown, and a season's count of growers.
- What the stewards' screen lists, and that a fair request to open or edit a season is accepted.
- Races, such as entering while being made an organizer, and lost replies, crashes and restarts.
- That an organizer who had already entered can play that season out.
- That the board, the list of seasons and the prize cards cope with 50,000 entrants, if few have been weighed, and an organizer's list with 25,000 protests.
- Accounts, who can give out a role, who is mailed what, and that only organizers see email addresses.

The app can't tell whether a tomato was still on the vine when it was declared, or whether two accounts are one person. So everyone can see who weighed each attempt. Nor can it stop an organizer from competing under a second account, or from using the role, other than to rule, just before giving it up to enter.

## Finding your way
- src/ is the server. Start at state.stet and rules.stet, then access.stet for who may do what, and scorecard.stet and standing.stet for the scoring. ledger.stet states the scoring a second time, for the claims. No table is private, since everyone who is signed in may see the whole contest.
- site/src/ is the page, which starts in app.stet. share/ has what both sides use.
- The page uses Stet's look, data table, dialogs, menus, toasts, icons, avatar and relative times. It leaves out tabs, since each screen has an address, tooltips, since marks have to be readable on a phone, and the combobox, since its only list has three roles.

## Putting it online
For a hosting service, run `stet release --verify --target x86_64-linux-gnu` and then `stet deploy docker`, which adds a Dockerfile and out/backup. Ship everything in out/, and give it these settings. `stet doc DEPLOY BACKUPS` has the rest.
- HOST=0.0.0.0 serves other machines, and PORT is 8080 by default. HOSTS lists the names that people call it by, separated by commas, such as notes.example.com or a router's nas.lan or nas.fritz.box. The server refuses any other, apart from an address or a local name such as localhost.
- STET_BEHIND_PROXY=https says that a proxy in front of it handles TLS. With no proxy, as on a local network, set it to `none`. Passwords and cookies then travel unencrypted.
- DATA is the folder that it saves in, which has to be on a disk that lasts. After the first start, set DATA_THERE=1, so that it won't start empty if that disk is missing. Back it up with `out/backup --from FOLDER --to NEW_FOLDER`, and never with cp.
- ADMIN_EMAIL and ADMIN_PASSWORD add an organizer. Use an address that's yours, since its mail can reset the password. Any organizer can demote or disable the others, and if none can sign in, a new address adds another.
- Back up before upgrading from a release that didn't keep a closed season's names. Once someone in such a season has renamed, that release won't start on the data.
- Back up before upgrading from a release without protests, too. Once a weight has been entered, that release won't start on the data. Weights that it saved can't be protested.
- SMTP is the mail relay's HOST:PORT, and SMTP_LOGIN is user:password@HOST if it needs a login. MAIL_FROM is the sender's address, and SITE_URL is where a mail's links lead. Mail gives deadlines in UTC.
