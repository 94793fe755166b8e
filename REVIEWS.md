# Reviews

## 2027-01-09, of 7513e28

### What was tried
On the built app, with Chromium: a stranger, a repeat, several callers at once, a call that's held while its sender is demoted or disabled, a kill and a restart, 70 growers, inviting a taken address and joining with an invited one, weights typed in three locales, closing across changes of the clocks and time zones, odd names, phones, and eight joint winners' cards on three sizes of paper. In scenes: the warning of a correction, with tied rivals and near closing, and the gaps that are listed below. No wrong weight, place or prize turned up, and nothing that was saved was lost.

### Bugs
1. **A grower can take a rival's name by adding an invisible character.**
   - Input: Ann has joined. Someone else joins as "Ann" followed by U+FFFC, the object replacement character. Both enter, and declare an attempt of Domingo. Renaming to "A", U+FFFC, "nn" is accepted too.
   - Right answer: the name is refused. NOTES.md says "A name is refused if it has an invisible character", and rule 14 keeps names apart since stewards go by them.
   - What it did: accepted it. Chromium draws nothing for that character, so the scale has two rows that look exactly alike, "Ann, Attempt 1 · Domingo", and the board has two Anns. A steward can't tell which row Ann's weight belongs in.
2. **A grower can stop anyone with a mouse or a phone from protesting their weight.**
   - Input: Gil leads with 9,000 g, which has just been entered. He changes his name to just U+FFFC, or to just U+0301, an accent with no letter. Bob, who has entered, opens the board to protest.
   - Right answer: Bob can protest for 24 hours (rule 18), and the page tells him to "press its grower's name".
   - What it did: accepted both names. Gil's name on the board is then 0 pixels wide, in a window of 1,280 pixels or of 390, and no point in his row opens his record. Nothing else offers a protest. It opens only from a keyboard, which the page doesn't mention. Renaming doesn't stop the 24 hours, and Gil can have his name back afterward.
3. **A protest can have a reason that shows nothing.**
   - Input: a protest whose whole reason is U+FFFC, or U+2800, the blank Braille pattern.
   - Right answer: it's refused. NOTES.md says that a reason with "only spaces or invisible characters is blank, and is refused".
   - What it did: saved both protests. Likewise, a variety of just U+2800 gets an empty line on its prize card.
4. **A long name runs off the side of two dialogs on a phone.** This is only a matter of looks.
   - Input: a steward who competes is named with 40 Ws, as in the ticket's case 5. At 390 pixels, a rival opens the dialog for declaring, and another steward enters a weight for them.
   - Right answer: the name wraps, as it does on the board and the cards.
   - What it did: "Take it to …" and "Enter 19,999 g for …" are cut off, and each dialog scrolls sideways.

### For the owner to decide
README.md or NOTES.md names each of these, and each could hurt someone. All were seen.
- **The grower in last place can hold up the prize-giving.** The top three were ten days old, and Di's 10 g was entered just before closing. She protested it herself 23 hours later, and nobody ruled. There were still no cards 94 hours after closing. The ticket gives them from closing, and this is the open question in NOTES.md.
- **A grower can use up the protest of their own weight.** Bo protested his own 9,000 g, so Ann's protest was refused, and she had no way to give her reason. It lapsed, and the figure stood. The last ticket settled that an attempt has one protest.
- **An entrant who is made an organizer after closing can save their own wrong weight.** Bo was promoted while his 9,000 g was under protest, and demoted the only organizer who could rule. It lapsed, and he got the Winner's card. The last ticket settled this too.
- **A protest can be spent on a figure that its sender never saw.** While Ann typed "It was 900" about 9,000 g, the steward corrected it to 900 g. Her protest was saved against the 900 g. That used one of her two, and the attempt's only one.
- **A correction gives back nothing that was risked on the slip.** Ann gave up 1,500 g to chase 2,000 g, which was then corrected to 200 g. The dialog does warn of this.
- **Setting the server's clock back reopens final results.** Half an hour after closing, Ann had the Winner's card. With the clock put back an hour, Bo's unweighed attempt was weighed, and he led.
- **Some look-alike names get in, and disabling their owner leaves them on the board.** Torn was accepted beside Tom, and "Ann Lee." beside Ann Lee.

## 2027-01-09, a second look, of 66d1b02
The code is the same as above, so those four bugs stand, and aren't repeated here.

### What was tried
- **Mail, through a relay on the loopback address:** accented and international addresses, text that looks like SMTP commands, and full, greylisted and unknown mailboxes among good ones. In a scene, outages of 71 and 74 hours.
- **Running it:** data files cut short, missing or behind a link, and a second server on the same folder. ADMIN_EMAIL set to an entrant, an invitee, and a demoted or disabled organizer. Two organizers demoting each other at once. Upgrading from 0f995ff and de04bff, a build with invitations only, and 280 growers with three weighings each.
- **The page, in Chromium:** short and narrow phones, double taps, half-typed weights and reasons across a reload or a change of user, and a weighing, a correction or closing while a dialog is open. Signing in again, an outage, paging, and odd numbers in the "what if". Printing in dark mode, with a menu or a toast showing, and offline.

No wrong weight, place or prize turned up. A damaged data folder either started with the latest weights or was refused. Releasing, deploying and out/backup weren't tried, nor a relay with TLS or a login.

### Bugs
1. **On a short phone screen, the dialog for declaring opens already scrolled past its first warnings.**
   - Input: Ann has 1,500 g and Bob 2,000 g, both entered within the hour, and Bob's is under protest. Each taps Declare attempt 2 of 3, in a window of 390 by 664 pixels, or of 375 by 553. Those are about what a phone's browser leaves for the page.
   - Right answer: the warnings are seen before the button that can't be undone. README.md says that someone who declares to chase a figure "is warned if it could be corrected", and NOTES.md says the same of this dialog.
   - What it did: opened near its end, with the red button partly in view. At 375 by 553, Ann's "Your best rival's 2,000 g can still be corrected" is wholly out of sight. At both sizes, so are the title, the three figures and Bob's "You're in the lead, and this gives it up". One more tap, with no scrolling, spent his attempt at the smaller size. They can scroll up, but at 390 by 664 the dialog looks as if it starts at the next warning, and only its scroll bar says otherwise. At 390 by 844, every warning shows.
2. **Mail that's held up for over three days is never sent.** This was seen in a scene.
   - Input: the relay goes down, and an organizer changes Bob's protested 9,000 g to 900 g. The relay comes back 74 hours later, as after a long weekend.
   - Right answer: Bob is mailed the ruling. NOTES.md says of mail, with no limit, "One that was held up still goes, and says how things stand by then."
   - What it did: sent him nothing in the following day. Only the server's log says so: "weight_notices has given up on 2 jobs". After 71 hours, his mail did go. The ruling is on the board either way.
3. **Prize cards that are printed while offline get a blank sheet.** This only wastes paper.
   - Input: open a season's three cards, lose the connection or stop the server, wait until the page says that it couldn't be brought up to date, and print on A4.
   - Right answer: three sheets, as in the ticket's case 1.
   - What it did: four, of which the last is empty.

### For the owner to decide
README.md or NOTES.md names each of these, and the review above doesn't. All were seen on the built app.
- **One organizer can decide a season alone, with a second account.** The organizer entered as Tim, weighed Tim at 9,000 g, and then ruled on Ann's protest of that weight, letting it stand. Tim got the Winner's card. Disabling him before closing didn't change that, so there's no way to take a prize from a known cheat.
- **An organizer can knock out a rival and then enter.** Olga entered 0 g for Ann's attempt and disabled her. Another organizer then made Olga a grower, and she entered that season. Ann can't sign in to protest or declare until she's enabled, and the board doesn't show that she's disabled.
- **A mistyped date of closing can hold up the contest for most of a year.** A season was opened for 330 days in place of 30, and someone who had just joined declared. Closing could then not be moved, and no other season could be opened.
- **Some ordinary names are refused as having an invisible character.** They include 山田　太郎, with the wide space that a Japanese keyboard types, and Ann ❤️. The message says "Try typing it by hand", which gives the same name again.
