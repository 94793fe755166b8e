# Notes

## Open questions
None.

## Rules that must always hold

### Who may do what
- A **visitor** can only join, sign in or reset a password. Only people who are signed in see the board.
- A **grower** sees every season, weight and attempt. They enter a season and declare attempts, for nobody but themselves. In a season that they've entered, they can protest a weight.
- A **steward** is a grower who also enters other growers' weights.
- An **organizer** weighs as a steward does, but can't enter a season. They also rule on protests, open seasons, invite people, give out roles and disable accounts. Only organizers see email addresses.

### The contest
1. Nobody gets a fourth attempt in a season.
2. Only the grower can declare their attempt, and declaring gives up their standing weight at once.
3. A declaration is never withdrawn or rewritten, by anyone.
4. Only a steward enters a weight, only for a declared attempt, and never for their own. That goes for organizers too.
5. A grower's latest attempt is the one that counts, even when it's lighter.
6. An attempt that hasn't been weighed counts as zero, and stays zero after closing.
7. A grower can't declare again while their last attempt is waiting to be weighed.
8. A weight, once entered, changes only by one correction and by one ruling. The correction is by the steward who weighed, even if they compete, within the hour, and not after a ruling, the grower's next declaration or closing. Everyone still sees each figure.
9. From the moment of closing, a season takes only protests, replies and rulings, so only a ruling changes a figure. It shows each person by the name that they had at closing, and a rename at that moment is too late. An organizer who first appears in it later keeps the name that they had at that ruling.
10. Only an organizer opens or edits a season, and only one is open at a time.
11. Closing doesn't move once anyone has declared.
12. Nobody is marked as stuck while they have a weighing to come, or as able to pass the leader when they have none or no weight would do it.
13. Nobody is marked Can't win while a gamble, a correction or a ruling could still make them a winner. Until the results are final, everyone else is.
14. No two people have the same name, since stewards go by names at the scale. Nor can anyone take one that differs from another's only by any mix of case, extra spaces and the listed look-alike characters, such as a Cyrillic А for an A, or an I for an l.
15. A declaration, a weighing, a correction, a protest, a reply or a ruling is saved with the time at which it was made.
16. Nobody becomes both an organizer and an entrant of the open season, in either order or at the same moment.
17. An entry is never removed.

### Protests
18. Only an entrant of that season protests, and only the weight of someone's latest attempt, within 24 hours of its being entered or corrected. The moment of any deadline is too late.
19. An attempt is protested once at most, even if it's corrected afterward. An entrant protests rivals' weights twice a season at most, however those protests end. Their own don't count.
20. A protest is open until a ruling, the grower's next declaration, or 72 hours after it was made, when it lapses. The figure counts meanwhile, and stands if it lapses. A correction leaves the protest open.
21. Only the grower replies, once, and only to a rival's open protest.
22. Only an organizer who hasn't entered that season rules, and only on an open protest. Whoever has ruled in a season can't enter it. A ruling never gives back an attempt.
23. A protest, a reply or a ruling is never withdrawn or rewritten.
24. A figure is final when its grower is stuck or the season has closed, and it can't be corrected or protested, and isn't under protest. A final figure never changes.
25. A closed season is Provisional until all its figures are final, and no page names a winner until then. Final results stay final.
26. A weighing that was saved before there were protests can't be protested, even if it's corrected later.
27. No choice of name keeps a weight from being protested. Each row of a board has a place to press that opens its record, of at least 24 pixels each way: the name, and an arrow after it.
28. A protest is saved only against the figure that its sender meant. One that's refused changes nothing, and mails nobody.

### Prize cards
29. A card's grower, place and weight agree with that season's board.
30. Nobody gets two cards in a season, and nobody below third gets one.

## Other rules that a user would notice
- Anyone may join. A grower can enter at any time before closing, and is on the board from then on.
- The page of an organizer, or of someone who has ruled in the open season, says why they can't enter. Any other former organizer may enter, and an entrant can be made an organizer from the moment of closing.
- An organizer who entered under an earlier release plays that season out, with all their powers. If they lose the role, they can't have it back until closing.
- Equal weights share a place, so a season can have joint winners.
- If a declared tomato is lost or splits, a steward enters 0 g. That spends the attempt, and frees the grower to declare their next.
- Weights are whole grams, from 0 to 20,000, which is more than twice the world record.
- A grower whose figure is zero has no place, and can't lead or win.
- "Stuck" means that all three attempts have been weighed. A stuck grower can still win, if those ahead gamble and come in lighter.
- "Can't win" means that the grower's figure is final, and is zero or lighter than another that's final.
- "Could pass" means that a rival leads, alone or jointly, with less than 20,000 g, and the grower has an attempt left or one waiting to be weighed.
- A declaration is refused if the time of closing, the grower's own figure or their best rival's has changed since their screen showed it. They can look and press again.
- The dialog for declaring warns while the best rival's figure is above zero and can still be corrected, and says until when: the end of its hour, or closing if that's sooner. If rivals share that figure, it gives the latest of their times.
- While the grower's own figure can still be corrected, even a 0 g, that dialog says that declaring ends the chance.
- That dialog also warns if any rival who has the best rival's figure, even a 0 g, is under protest, and that declaring ends an open protest of the grower's own weight, whoever made it. No warning refuses anything.
- That dialog opens at its top in a window of any size, with every warning ahead of the button that declares. A grower's record opens at its top too. As either opens, Enter and space press nothing.
- The dialog for declaring never breaks a line between a weight and its "g".
- A weight counts as correctable for its whole hour even if its steward is demoted or disabled, since that can be undone.
- Each declaration is mailed to the stewards who could weigh it, unless it has been weighed before the mail goes.
- A reason or a reply has 1 to 200 characters. One that has only spaces or invisible characters is blank, and is refused.
- A protest is refused if the figure has changed since its sender pressed Protest this weight, even if their board has caught up. The page gives the new figure and keeps their reason, and sending it again protests that figure.
- A ruling lets the figure stand, or changes it to a different one from 0 to 20,000 g. It's refused if the figure has changed since the organizer's screen showed it, but not if a reply has come.
- An organizer may rule on a weight that they entered. Their list has the open protests that they could rule on, in any season, soonest to lapse first.
- A grower is mailed when their weight is entered or corrected, with any deadline to protest, and when a rival protests it. Organizers who could rule are mailed each protest. The grower and the protester are mailed the ruling, once each. Nobody is mailed a reply or a lapse, and a disabled account gets no mail.
- Mail gives times in UTC, rounded down to the minute. One that was held up says how things stand when it goes. Mail that can't be sent for three days is given up.
- The list of protests and the mail about a season use the names that its board shows.
- The time until closing is rounded down, and comes from the server's clock, which is trusted.
- A season closes within 366 days of being opened or edited, so that a mistyped year can't block the next one.
- An open season shows a rename at once, and a name that's given up is free at once. So a name in a closed season may be someone else's today. A season that closed before names were kept has those that it showed at the upgrade.
- A new name is refused if it has an invisible character, as README.md defines that, is only accents, or mixes alphabets such as Latin and Cyrillic. Accents count, so Jose and José are two names, but the same accent twice on a letter counts once.
- A name may have wide spaces (U+3000), and one U+FE0F after an emoji. It's saved as typed. When names are compared, a wide space is a space, and an emoji is the same with or without U+FE0F.
- The look-alikes that are refused are a list, in src/name_looks.stet. Any name that an earlier release let in stays until its owner changes it, and is compared without its invisible characters.
- A disabled account's attempts stay on the board, and still count.
- From closing, a season's board links to its prize cards, which anyone who is signed in may open. That page has no card while the season is open or Provisional, and says which. It says so too if the final results give no prizes.
- Each grower who finished 1st, 2nd or 3rd has a card, in the board's order: Winner or Joint winner, Second prize or Third prize. Shared places can make more than three cards, or leave a prize that nobody gets.
- A card gives the season's name and date of closing, the prize, the grower's name and weight, and the variety of the attempt that counts. The name is the board's, and the date is in the reader's time zone, as the board's is. A variety with only spaces or invisible characters gets no line.
- Each card prints on one sheet, with no menus or buttons, and reads in black and white.
