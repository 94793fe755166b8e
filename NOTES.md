# Notes

## Open questions
There are none.

## Rules that must always hold

### Who may do what
- A **visitor** can only join, sign in or reset a password. Only people who are signed in see the board.
- A **grower** sees every season, weight and attempt. They enter a season and declare attempts, for nobody but themselves.
- A **steward** is a grower who also enters other growers' weights.
- An **organizer** weighs as a steward does, but can't enter a season. They also open seasons, invite people, give out roles and disable accounts. Only organizers see email addresses.

### The contest
1. Nobody gets a fourth attempt in a season.
2. Only the grower can declare their attempt, and declaring gives up their standing weight at once.
3. A declaration is never withdrawn or rewritten, by anyone.
4. Only a steward enters a weight, only for a declared attempt, and never for their own. That goes for organizers too.
5. A grower's latest attempt is the one that counts, even when it's lighter.
6. An attempt that hasn't been weighed counts as zero, and stays zero after closing.
7. A grower can't declare again while their last attempt is waiting to be weighed.
8. A weight, once entered, is never replaced, apart from one correction: by the steward who weighed, even if they compete, within the hour, and not after the grower's next declaration or closing. Everyone still sees the first figure.
9. From the moment of closing, nothing about a season changes, names included. It shows each person by the name that they had at closing, and a rename at that moment is too late.
10. Only an organizer opens or edits a season, and only one is open at a time.
11. Closing doesn't move once anyone has declared.
12. Nobody is marked as stuck while they have a weighing to come, or as able to pass the leader when they have none or no weight would do it.
13. Nobody is marked Can't win while a gamble or a correction could still make them a winner. Until closing, everyone else is.
14. No two people have the same name, since stewards go by names at the scale. Nor can anyone take one that differs from another's only by any mix of case, extra spaces and the listed look-alike characters, such as a Cyrillic А for an A, or an I for an l.
15. A declaration, a weighing or a correction is saved with the time at which it was made.
16. Nobody becomes both an organizer and an entrant of the open season, in either order or at the same moment.
17. An entry is never removed.

## Other rules that a user would notice
- Anyone may join. A grower can enter at any time before closing, and is on the board from then on.
- An organizer's page says why they can't enter. A former organizer may enter, and an entrant can be made an organizer from the moment of closing.
- An organizer who entered under an earlier release plays that season out, with all their powers. If they lose the role, they can't have it back until closing.
- Equal weights share a place, so a season can have joint winners.
- If a declared tomato is lost or splits, a steward enters 0 g. That spends the attempt, and frees the grower to declare their next.
- Weights are whole grams, from 0 to 20,000, which is more than twice the world record.
- A grower whose figure is zero has no place, and can't lead or win.
- "Stuck" means that all three attempts have been weighed. A stuck grower can still win, if those ahead gamble and come in lighter.
- "Can't win" means that the grower's figure is final, and is zero or lighter than another that's final. A third weight becomes final when it's corrected, or an hour after it was entered.
- "Could pass" means that a rival leads, alone or jointly, with less than 20,000 g, and the grower has an attempt left or one waiting to be weighed.
- A declaration is refused if the time of closing, the grower's own figure or their best rival's has changed since their screen showed it. They can look and press again.
- The dialog for declaring warns while the best rival's figure is above zero and can still be corrected, and says until when: the end of its hour, or closing if that's sooner. If rivals share that figure, it gives the latest of their times.
- While the grower's own figure can still be corrected, even a 0 g, that dialog says that declaring ends the chance. Neither warning refuses anything.
- A weight counts as correctable for its whole hour even if its steward is demoted or disabled, since that can be undone.
- Each declaration is mailed to the stewards who could weigh it, unless it has been weighed before the mail goes.
- The time until closing is rounded down, and comes from the server's clock, which is trusted.
- A season closes within 366 days of being opened or edited, so that a mistyped year can't block the next one.
- An open season shows a rename at once, and a name that's given up is free at once. So a name in a closed season may be someone else's today. A season that closed before names were kept has those that it showed at the upgrade.
- A name is refused if it has an invisible character, or mixes alphabets such as Latin and Cyrillic. Accents count, so Jose and José are two names.
- The look-alikes that are refused are a list, in src/name_looks.stet. Those that an earlier release let in stay until their owners change them.
- A disabled account's attempts stay on the board, and still count.
