# Reviews

## 2027-01-08, after the empty star (31a9b1e)

Ordinary play showed no bug. There are two small ones, and both need a damaged save.

### What was tried

All of it was on the built page, in Chromium.

- All 364 nights were read from the page. A separate solver served everyone on each, and none scrolls sideways at 320, 390, 820 or 1024 pixels. A fresh night 7 fits 390×844 and 820×700.
- About 1,100 random moves on 51 random nights, in two tabs: rolls, notes, plans, hints, solutions, going back, starting over and reloads. After each, both tabs agreed with a separate model on the stock, notes, takings, blamed roll, star and reason for no star.
- Saves made by the versions from before stars and before empty stars, with a win, a hint, and a fatal roll at each stage. Each night was then played to its end.
- Damaged and cut-short saves, full storage, odd links, the browser's Back, keys in a dialog, a held Enter, and double clicks that land on a control under a dialog.

### Bugs

**1. One wrong letter in a save can lose every night, with no message.**

- Input: win nights 1 and 2, for two stars. In the stored `ledger`, change `"entries"` to `"entriez"`, and open the page.
- Right answer: "Some saved nights couldn’t be read, and have started afresh." README.md promises that when "any night, or the whole, can't be read", and a save that's cut short does get it.
- What happened: no message. Both nights say "Fresh stock" and have empty stars. The next move saves over them, though the old text is kept under `ledger.replaced`.
- Likewise, `"besu"` for `"best"` loses that night's best, and `"rollz"` for `"rolls"` loses its rolls, with no message.

**2. On full storage, a damaged night's old text is destroyed.**

- Input: win nights 1 and 2, and change the stored `"PAT"` to `"pAT"`. Open night 5, which rightly shows the message. Fill the site's storage, and take a hint.
- Right answer: README.md says that "the old text stays in the browser, under `ledger.replaced` or `ledger.unread`". When a save that's cut short meets full storage, the text does stay, and the player is told that the move wasn't saved.
- What happened: the move was saved with no warning, and Monday's text, with its best and star, is under no key. It didn't come back once there was room.

### For the owner to decide

These were all seen. They look deliberate, or are in README.md's limits, but could hurt a player.

- **The empty star outlasts a fatal roll until the stall closes.** The ticket gives a spoiled night no star. After HE(ATE)R on night 2, the page still says "Star to play for", though it can't be earned. That keeps the roll secret until the review.
- **A fair answer can cost the star.** On nights 158 and 244, "A jewel on a chain (7)" wants PENDANT. The stock also makes P(END)ENT, which is listed, and which dictionaries give as another spelling. It goes to the stork, and is fatal.
- **The star can go with no review seen.** Roll HE(ATE)R, P(ITCH)ER and L(AT)ENT on night 2, and choose Monday in the pause before the review. Tuesday has no star. The stall had already shut, so little is given away.
- **The version from before stars erases stars and notes when it saves.** A night that had been won and started over went from a full star to an empty one, and lost its note, with no message. This needs a tab left open since then, or a rollback.
- **An older save can show a star that can't be earned.** That's a night saved between a second fatal roll and its review. The star goes at that review.
- **Full storage forgives.** A fatal roll and a paid solution that couldn't be saved are forgotten by a reload, and the empty star is back. The player is warned that nothing was saved.

Two of README.md's limits weren't tried: two tabs that save within a few milliseconds, and rude words in the pan.

## 2027-01-08, a second look at the same code (7995bd5)

There are two new bugs, and the first meets ordinary play on a phone. The code hasn't changed, so the two above are still open.

### What was tried

All of it was on the built page, in Chromium. Phones and high contrast were emulated.

- Whether anything is covered in the middle of a night: a half-filled pan at 13 screen sizes, and notes, clashes and hints at 11. Also touch, high contrast, and what a second click would hit as the review opens or closes.
- Every opening roll that makes a listed word, on 40 nights. A separate solver agreed with all 516 reviews, and with the customers named in the 275 that blamed a roll.
- Every clue of the year, beside the other listed words of its length that the night's stock makes.
- A save with 363 wins, in today's form and in that from before stars. Nothing was lost, and with the processor slowed six times, nothing took over 1.3 s.
- Blocked storage, a save that's cleared and put back under an open page, and a tab that was frozen or left by a link while another won its night.
- Caps Lock, the number pad, other keyboard layouts, and the two limits that the first review left.

### Bugs

**1. On a phone, the omelet hides the chapati's gaps, and tapping them does nothing.**

- Input: at 390×844, open night 7. Tap the SOW chapati, then the HALL omelet, and then the gap between S and O.
- Right answer: the chapati's letters and gaps show, and the tap makes SHALLOW. That's the order of steps that README.md and the line under the pan give, at a size that the ticket names.
- What happened: HALL lies over the O and both + signs. A tap on either gap does nothing, and the page still says "Choose a gap between the letters to open the chapati."
- How often: at that size, the middle of the needed + is covered for at least one answer on 206 of the 208 nights with six or more customers, and for 632 of their 1,455 answers. The first is night 4. It also happens at 390×664, 360×740 and 320×568, but wasn't seen at 412×915, on a phone turned sideways, or on larger screens.
- The night can still be won, by choosing the gap before the omelet, or by tapping the blank strip under the omelet. Nothing tells the player so.

**2. In a light high-contrast theme, the star beside the takings can hardly be seen.**

- Input: open night 2 with `forced-colors: active` and a light color scheme, as a light contrast theme in Windows gives.
- Right answer: the empty star shows beside the takings, as the ticket asks. It does in a dark contrast theme.
- What happened: it's a thin black outline on the dark purple sky, so the night looks as if it had no star.

### For the owner to decide

- **Another arguable answer costs the star, in the first week.** On night 4, "Very thin (6)" wants SKINNY. SK(IMP)Y is listed, and is fatal. It may be a deliberate trap.
- **The pan says rude words back.** On night 74, ITCH in BED gives "That spells BITCHED. Is it what someone wants?", and night 3 does the same with SH(IT)ED. A search of the year for some 30 rude words and slurs found no slur.
- **Two tabs can lose a move over a longer gap than "a few milliseconds".** With a year's save, rolls 20 ms apart on different nights lost one of them, with no warning, in five tries of five. At 50 ms none was lost, so one player is unlikely to meet it.
- **The plain address opens the night last chosen, which may not be "the last night played".** Make a roll on night 2, and only look at Friday through the calendar. The plain address then opens Friday. Looking through a link doesn't do that.
