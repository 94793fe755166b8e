# Reviews

## 2027-01-09, of 7513e28

### What was tried
On the built app, with Chromium: a stranger, a repeat, several callers at once, a call that's held while its sender is demoted or disabled, a kill and a restart, 70 growers, inviting a taken address and joining with an invited one, weights typed in three locales, closing across changes of the clocks and time zones, odd names, phones, and eight joint winners' cards on three sizes of paper. In scenes: the warning of a correction, with tied rivals and near closing, and the gaps that are listed below. No wrong weight, place or prize turned up, and nothing that was saved was lost.

### Bugs
1. **A grower can take a rival's name by adding an invisible character.**
   - Input: Ann has joined. Someone else joins as "Ann" followed by U+FFFC, the object replacement character. Both enter, and declare an attempt of Domingo. Renaming to "A", U+FFFC, "nn" is accepted too.
   - Right answer: the name is refused. NOTES.md says "A name is refused if it has an invisible character", and rule 14 keeps names apart since stewards go by them.
   - What it did: accepted it. Chromium draws nothing for that character, so the scale has two rows that look exactly alike, "Ann, Attempt 1 · Domingo", and the board has two Anns. A steward can't tell which row Ann's weight belongs in.
2. **A grower can stop anyone with a mouse or a phone from protesting their weight.**
   - Input: Gil leads with 9,000 g, which has just been entered. He changes his name to just U+FFFC, or to just U+0301, an accent with no letter. Bob, who has entered, opens the board to protest.
   - Right answer: Bob can protest for 24 hours (rule 18), and the page tells him to "press its grower's name".
   - What it did: accepted both names. Gil's name on the board is then 0 pixels wide, in a window of 1,280 pixels or of 390, and no point in his row opens his record. Nothing else offers a protest. It opens only from a keyboard, which the page doesn't mention. Renaming doesn't stop the 24 hours, and Gil can have his name back afterward.
3. **A protest can have a reason that shows nothing.**
   - Input: a protest whose whole reason is U+FFFC, or U+2800, the blank Braille pattern.
   - Right answer: it's refused. NOTES.md says that a reason with "only spaces or invisible characters is blank, and is refused".
   - What it did: saved both protests. Likewise, a variety of just U+2800 gets an empty line on its prize card.
4. **A long name runs off the side of two dialogs on a phone.** This is only a matter of looks.
   - Input: a steward who competes is named with 40 Ws, as in the ticket's case 5. At 390 pixels, a rival opens the dialog for declaring, and another steward enters a weight for them.
   - Right answer: the name wraps, as it does on the board and the cards.
   - What it did: "Take it to …" and "Enter 19,999 g for …" are cut off, and each dialog scrolls sideways.

### For the owner to decide
README.md or NOTES.md names each of these, and each could hurt someone. All were seen.
- **The grower in last place can hold up the prize-giving.** The top three were ten days old, and Di's 10 g was entered just before closing. She protested it herself 23 hours later, and nobody ruled. There were still no cards 94 hours after closing. The ticket gives them from closing, and this is the open question in NOTES.md.
- **A grower can use up the protest of their own weight.** Bo protested his own 9,000 g, so Ann's protest was refused, and she had no way to give her reason. It lapsed, and the figure stood. The last ticket settled that an attempt has one protest.
- **An entrant who is made an organizer after closing can save their own wrong weight.** Bo was promoted while his 9,000 g was under protest, and demoted the only organizer who could rule. It lapsed, and he got the Winner's card. The last ticket settled this too.
- **A protest can be spent on a figure that its sender never saw.** While Ann typed "It was 900" about 9,000 g, the steward corrected it to 900 g. Her protest was saved against the 900 g. That used one of her two, and the attempt's only one.
- **A correction gives back nothing that was risked on the slip.** Ann gave up 1,500 g to chase 2,000 g, which was then corrected to 200 g. The dialog does warn of this.
- **Setting the server's clock back reopens final results.** Half an hour after closing, Ann had the Winner's card. With the clock put back an hour, Bo's unweighed attempt was weighed, and he led.
- **Some look-alike names get in, and disabling their owner leaves them on the board.** Torn was accepted beside Tom, and "Ann Lee." beside Ann Lee.
