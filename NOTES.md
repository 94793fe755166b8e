# Notes

## Rules that must always hold

### Who may do what
- A **visitor** can only join, sign in or reset a password.
- A **grower** sees every season, weight, attempt and prize card. They enter a season and declare attempts, for nobody but themselves.
- A **steward** is a grower who also enters other growers' weights.
- An **organizer** weighs as a steward does. Only organizers rule on protests, open and edit seasons, invite people, give out roles, disable accounts and see email addresses.

### The contest
1. Nobody gets a fourth attempt in a season, or declares while their last is waiting to be weighed.
2. A grower's latest attempt is the one that counts, even when it's lighter, so declaring gives up their standing weight at once. It counts as zero until it's weighed, and stays zero if closing comes first.
3. A weight is entered only for a declared attempt, and never by its grower, whatever their role.
4. A weight, once entered, changes only by one correction and by one ruling. The correction is by the steward who weighed, within the hour, and not after a ruling, the grower's next declaration or closing. Everyone still sees each figure.
5. An entry is never removed. A declaration, a weighing, a correction, a protest, a reply or a ruling is saved with the time at which it was made, and is never withdrawn or rewritten.
6. Only one season is open at a time, and its closing doesn't move once anyone has declared.
7. From the moment of closing, a season takes only protests, replies and rulings. It shows each person by the name that they had at closing, and a rename at that moment is too late. An organizer who first appears in it later keeps the name that they had at that ruling.
8. Nobody becomes both an organizer and an entrant of the open season, in either order or at the same moment. Whoever has ruled in a season can't enter it.
9. While a season is open, a grower is marked Stuck just when all three of their attempts have been weighed. They're marked Could pass just when they have a weighing to come, and a rival leads, alone or jointly, with less than 20,000 g.
10. A figure is final when its grower is stuck or the season has closed, and it can't be corrected or protested, and isn't under protest. A final figure never changes.
11. Until the results are final, a grower is marked Can't win just when no gamble, correction or ruling could make them a winner. That's when their figure is final, and is zero or lighter than another that's final.
12. A closed season is Provisional until all its figures are final, and no page names a winner or has a prize card until then. Final results stay final.
13. A card's grower, place and weight agree with that season's board. Nobody gets two cards in a season, and nobody below third gets one.
14. No two people have the same name, since stewards go by names at the scale. Nor can anyone take one that differs from another's only by any mix of case, extra spaces and the listed look-alike characters, such as a Cyrillic А for an A, or an I for an l.

### Protests
15. Only an entrant of that season protests, and only the weight of someone's latest attempt, within 24 hours of its being entered or corrected. The moment of any deadline is too late. A weighing that was saved before there were protests can't be protested, even if it's corrected later.
16. An attempt is protested once at most. An entrant protests rivals' weights twice a season at most, however those protests end. Their own don't count.
17. A protest is saved only against the figure that its sender meant. It's refused if that has changed since they pressed Protest this weight, even if their board has caught up. The page then gives the new figure and keeps their reason, and sending it again protests that figure. A refused protest changes nothing, and mails nobody.
18. A protest is open until a ruling, the grower's next declaration, or 72 hours after it was made, when it lapses. The figure counts meanwhile, and stands if it lapses. A correction leaves the protest open.
19. Only the grower replies, once, and only to a rival's open protest.
20. Only an organizer who hasn't entered that season rules, and only on an open protest. A ruling never gives back an attempt.
21. No choice of name keeps a weight from being protested. Each row of a board has a place to press that opens its record, of at least 24 pixels each way: the name, and an arrow after it.

## Other rules that a user would notice

### Seasons and entering
- A season closes within 366 days of being opened or edited. The time until closing is rounded down.
- A grower can enter at any time before closing. The page of an organizer, or of someone who has ruled in the open season, says why they can't.
- An organizer who entered under an earlier release plays that season out, with all their powers. If they lose the role, they can't have it back until closing.

### Declaring and weighing
- A declaration is refused if the time of closing, the grower's own figure or their best rival's has changed since their screen showed it. They can look and press again.
- The dialog for declaring never breaks a line between a weight and its "g". It has these warnings ahead of its button, and none of them stops a declaration:
  - The best rival's figure is above zero and can be corrected, until the end of its hour or closing if that's sooner. If rivals share that figure, it gives the latest of their times.
  - A rival who has that figure, even a 0 g, is under protest.
  - Declaring ends the chance to correct the grower's own figure, even a 0 g, or ends an open protest of it.
- That dialog and a grower's record open at their top in a window of any size. As either opens, Enter and space press nothing.
- Weights are whole grams, from 0 to 20,000. If a declared tomato is lost or splits, a steward enters 0 g, which spends the attempt.
- A weight counts as correctable for its whole hour even if its steward is demoted or disabled, since that can be undone.

### Protests and rulings
- A reason or a reply has 1 to 200 characters. One that has only spaces or ignorable characters, such as a zero-width space, is refused.
- A ruling lets the figure stand, or changes it to a different one. It's refused if the figure has changed since the organizer's screen showed it, but not if a reply has come.
- An organizer's list has the open protests that they could rule on, in any season, soonest to lapse first. That includes weights that they entered.

### Places and prizes
- Equal weights share a place, and a zero has none, so it can't lead or win. Shared places can make joint winners, more than three cards, or a prize that nobody gets.
- From closing, a season's board links to its prize cards. If that page has none, it says whether the season is open, is Provisional or gave no prizes.
- The cards are in the board's order: Winner or Joint winner, Second prize and Third prize. Each gives the season's name, its date of closing in the reader's time zone, the grower's name and weight, and the variety of the attempt that counts. A variety with only spaces or ignorable characters gets no line.
- Each card prints on one sheet, with no menus or buttons, and reads in black and white.

### Names
- An open season shows a rename at once, and a name that's given up is free at once. So a name in a closed season may be someone else's today. A season that closed before names were kept has those that it showed at the upgrade.
- Prize cards, the list of protests and the mail about a season use the names that its board shows.
- A new name is refused if it's only accents, or mixes alphabets such as Latin and Cyrillic.
- A name is saved as typed, and is compared without its invisible characters. A wide space then counts as a space, an emoji is the same with or without U+FE0F, and the same accent twice on a letter counts once. Otherwise accents count, so Jose and José are two names.

### Mail
- Each declaration is mailed to the stewards who could weigh it, unless it has been weighed before the mail goes.
- A grower is mailed when their weight is entered or corrected, with any deadline to protest, and when a rival protests it. Organizers who could rule are mailed each protest. The grower and the protester are mailed the ruling, once each. Nobody is mailed a reply or a lapse, and a disabled account gets no mail.
- Mail gives times in UTC, rounded down to the minute. One that was held up says how things stand when it goes.
