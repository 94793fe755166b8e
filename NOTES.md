# Notes

## Open questions
The brief is silent on these. Each says what the app does for now.

### To settle before a real contest
Each of these lets through a harm that no rule stops.
- **May an organizer compete?** Yes, and they keep their powers. They can disable a rival, who still shows as Could pass, or demote the stewards so that a rival's attempt becomes a zero. They can make a second account of their own a steward. Before the first declaration, they can bring closing forward to minutes away, and nobody is mailed. The alternative is that organizers can't enter.
- **Can a steward's slip be put right?** Yes, but narrowly, so that it can't serve as a fourth weighing: once, within an hour, by the steward who made it, and not after the grower's next declaration or closing. Everyone still sees the first figure. But a leader who gives up 1,500 g to chase a mistyped 9,000 g isn't warned that it could be corrected, and doesn't get their weight back. A steward who competes can also lower a rival's weight just before closing. The alternatives are a warning when declaring, a second steward's approval, or no corrections.
- **What if the server's clock is set back?** A step of over a minute, to before closing, opens that season again, even if the next has begun. An attempt that counted as zero can then be weighed. The alternative is to save each closing for good, but then a clock that ran fast would end a season early.
- **Does "everyone" include visitors, and may anyone join?** It means everyone who is signed in, and anyone may join and enter. Nothing removes an entry, so someone with many addresses can fill the board for good. The alternatives are invitations only (share/joining.stet), or letting an organizer remove an entry that has no attempts.
- **How alike may two names be?** The look-alikes that are caught are a list, in src/name_looks.stet, and no list is complete. It lets through "rn" for "m", since Arnie would block Amie, and also AnnLee or "Ann Lee." beside Ann Lee, and Latin shapes from a script that it doesn't have. The alternative is to give each entrant a number, for stewards to go by.

### Others
- **Who wins a tie?** Equal weights share a place, so a season can have joint winners.
- **Can closing be moved?** Only until the season's first declaration. After that, growers have gambled against the date, so not even a storm moves it.
- **What if a declared tomato is lost or splits?** A steward enters 0 g. That spends the attempt, and frees the grower to declare their next.
- **What about look-alike names that an earlier release let in?** They stay until their owners change them, since refusing them would stop the server from starting. An organizer can tell them apart by address, under People.

## Rules that must always hold

### Who may do what
- A **visitor** can only join, sign in or reset a password.
- A **grower** sees every season, weight and attempt. They enter a season and declare attempts, for nobody but themselves.
- A **steward** is a grower who also enters other growers' weights.
- An **organizer** is a steward who also opens seasons, invites people, gives out roles and disables accounts. Only organizers see email addresses.

### The contest
1. Nobody gets a fourth attempt in a season.
2. Only the grower can declare their attempt, and declaring gives up their standing weight at once.
3. A declaration is never withdrawn or rewritten, by anyone.
4. Only a steward enters a weight, only for a declared attempt, and never for their own. That goes for organizers too.
5. A grower's latest attempt is the one that counts, even when it's lighter.
6. An attempt that hasn't been weighed counts as zero, and stays zero after closing.
7. A grower can't declare again while their last attempt is waiting to be weighed.
8. A weight, once entered, is never replaced, apart from the one correction described above.
9. From the moment of closing, nothing about a season changes, names included. It shows each person by the name that they had at closing, and a rename at that moment is too late.
10. Only an organizer opens or edits a season, and only one is open at a time.
11. Closing doesn't move once anyone has declared.
12. Nobody is marked as stuck while they have a weighing to come, or as able to pass the leader when they have none or no weight would do it.
13. Nobody is marked Can't win while a gamble or a correction could still make them a winner. Until closing, everyone else is.
14. No two people have the same name, since stewards go by names at the scale. Nor can anyone take one that differs from another's only by any mix of case, extra spaces and the listed look-alike characters, such as a Cyrillic А for an A, or an I for an l.
15. A declaration, a weighing or a correction is saved with the time at which it was made.

## Other rules that a user would notice
- A grower can enter at any time before closing, and is on the board from then on. An entry can't be taken back.
- Weights are whole grams, from 0 to 20,000, which is more than twice the world record.
- A grower whose figure is zero has no place, and can't lead or win.
- "Stuck" means that all three attempts have been weighed. A stuck grower can still win, if those ahead gamble and come in lighter.
- "Can't win" means that the grower's figure is final, and is zero or lighter than another that's final. A third weight becomes final when it's corrected, or an hour after it was entered.
- "Could pass" means that a rival leads, alone or jointly, with less than 20,000 g, and the grower has an attempt left or one waiting to be weighed.
- A declaration is refused if the time of closing, the grower's own figure or their best rival's has changed since their screen showed it. They can look and press again.
- Each declaration is mailed to the stewards who could weigh it, unless it has been weighed before the mail goes.
- The time until closing is rounded down, and comes from the server's clock.
- A season closes within 366 days of being opened or edited, so that a mistyped year can't block the next one.
- An open season shows a rename at once, and a name that's given up is free at once. So a name in a closed season may be someone else's today. A season that closed before names were kept has those that it showed at the upgrade.
- A name is refused if it has an invisible character, or mixes alphabets such as Latin and Cyrillic. Accents count, so Jose and José are two names.
- A disabled account's attempts stay on the board, and still count.
