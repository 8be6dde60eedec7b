# Reviews

## 2027-01-08, after the empty star (31a9b1e)

Ordinary play showed no bug. There are two small ones, and both need a damaged save.

### What was tried

All of it was on the built page, in Chromium.

- All 364 nights were read from the page. A separate solver served everyone on each, and none scrolls sideways at 320, 390, 820 or 1024 pixels. A fresh night 7 fits 390×844 and 820×700.
- About 1,100 random moves on 51 random nights, in two tabs: rolls, notes, plans, hints, solutions, going back, starting over and reloads. After each, both tabs agreed with a separate model on the stock, notes, takings, blamed roll, star and reason for no star.
- Saves made by the versions from before stars and before empty stars, with a win, a hint, and a fatal roll at each stage. Each night was then played to its end.
- Damaged and cut-short saves, full storage, odd links, the browser's Back, keys in a dialog, a held Enter, and double clicks that land on a control under a dialog.

### Bugs

**1. One wrong letter in a save can lose every night, with no message.**

- Input: win nights 1 and 2, for two stars. In the stored `ledger`, change `"entries"` to `"entriez"`, and open the page.
- Right answer: "Some saved nights couldn’t be read, and have started afresh." README.md promises that when "any night, or the whole, can't be read", and a save that's cut short does get it.
- What happened: no message. Both nights say "Fresh stock" and have empty stars. The next move saves over them, though the old text is kept under `ledger.replaced`.
- Likewise, `"besu"` for `"best"` loses that night's best, and `"rollz"` for `"rolls"` loses its rolls, with no message.

**2. On full storage, a damaged night's old text is destroyed.**

- Input: win nights 1 and 2, and change the stored `"PAT"` to `"pAT"`. Open night 5, which rightly shows the message. Fill the site's storage, and take a hint.
- Right answer: README.md says that "the old text stays in the browser, under `ledger.replaced` or `ledger.unread`". When a save that's cut short meets full storage, the text does stay, and the player is told that the move wasn't saved.
- What happened: the move was saved with no warning, and Monday's text, with its best and star, is under no key. It didn't come back once there was room.

### For the owner to decide

These were all seen. They look deliberate, or are in README.md's limits, but could hurt a player.

- **The empty star outlasts a fatal roll until the stall closes.** The ticket gives a spoiled night no star. After HE(ATE)R on night 2, the page still says "Star to play for", though it can't be earned. That keeps the roll secret until the review.
- **A fair answer can cost the star.** On nights 158 and 244, "A jewel on a chain (7)" wants PENDANT. The stock also makes P(END)ENT, which is listed, and which dictionaries give as another spelling. It goes to the stork, and is fatal.
- **The star can go with no review seen.** Roll HE(ATE)R, P(ITCH)ER and L(AT)ENT on night 2, and choose Monday in the pause before the review. Tuesday has no star. The stall had already shut, so little is given away.
- **The version from before stars erases stars and notes when it saves.** A night that had been won and started over went from a full star to an empty one, and lost its note, with no message. This needs a tab left open since then, or a rollback.
- **An older save can show a star that can't be earned.** That's a night saved between a second fatal roll and its review. The star goes at that review.
- **Full storage forgives.** A fatal roll and a paid solution that couldn't be saved are forgotten by a reload, and the empty star is back. The player is warned that nothing was saved.

Two of README.md's limits weren't tried: two tabs that save within a few milliseconds, and rude words in the pan.
