# Roll One Word in Another

A word game at a Kampala chapati stall. Every order is one word rolled inside another: TEN inside PAT makes PATENT, for the customer who wants an inventor's protection.

It's a web page written in Stet. Stet's pages are experimental, and this one has only been tried in Chromium.

    stet run --watch    # serves the page and prints its address; needs Node 22.15 or later
    stet test           # needs Chromium; --scripts also runs test/contrast.mjs
    stet prove
    stet release        # writes the site to site/dist

## How to play

Read the clues, pick a chapati and an omelet, choose a gap between the chapati's letters, and roll it. The arrow keys move the opening, R rolls, and Escape puts both back.

Some orders can be rolled two ways. HE(ATE)R and H(EAT)ER please the same customer, but the first takes the ATE that MANATEE needs. You aren't told until closing time.

To plan first, pencil a roll in by a customer's clue, with "Pencil in" or the keys 1 to 8, and then cook the whole plan. Feed everyone with no hint and no fatal roll, and the night gets a star. An empty star means that it's still to play for.

The first week's nights are fixed, and grow from three customers to eight. The other 51 weeks are generated from the night's number, so `?night=40` is the same puzzle for everyone. Progress is kept in the browser. The plain address opens the night last played or chosen in the calendar, and a reload stays on the night that's showing.

## The rules

From the brief:

1. A roll keeps the filling whole, with at least one wrapper letter on each side.
2. Each ingredient is used once.
3. The evening's stock can always serve everyone.
4. The closing review names the first roll that made that impossible.

Decided here, where the brief is silent:

- On any screen from 320 pixels wide, all that's in the pan shows whole, and a tap on a + opens that gap.
- Every clue shows from the start, and customers can be served in any order. There's no clock. Some nights have spare ingredients.
- A listed word that nobody's waiting for uses up its ingredients, and goes to the stork. A roll that's off the list comes undone and costs nothing. The list leaves out some rare and offensive words.
- The stall closes when nobody else can be served, or when the player closes early. From the review, the player can go back to just before the fatal roll, see a solution, or start over.
- A roll sells for 2,000 shillings and a tip of 1,000. A customer gives two hints, for 500 of the tip each. A night's best takings count only when everyone ate, and never fall.
- Hints stay with their night for good, and no move gives one back. Starting over restores the stock and opens the stall, but keeps the hints, even after everyone ate.
- Showing the solution takes every remaining hint of each customer who's still hungry, and its control gives that price beforehand, if there is one. It starts out hidden in every review, and the charge is saved as it shows. Reading the review, closing early and going back are free.

## Notes and the plan

- While the pan holds a complete roll, it can be pencilled for anyone who's waiting, word or not. That replaces their earlier note and empties the pan. It's free, and uses nothing up. Keys 1 to 8 go by place in the queue, counting those who have eaten, and do nothing if nobody's waiting there.
- Choosing a note puts its roll in the pan, and keeps the note. Rubbing one out leaves the pan alone.
- A note is hidden, and counts for nothing, while its customer is fed or the stall is closed. Going back and opening up again keep every note, and starting over rubs them all out.
- A note with an ingredient that's gone says "Used up". It can't be chosen, and marks and clashes with nothing. Of the others, those that share a chapati or an omelet each say "Clash". In the trays, a pencilled ingredient has a pencil, and a clashing one has a warning sign and a dashed edge. Both can still be picked.
- Notes give nothing away. What shows of them never depends on the answers or the word list, and pencilling never changes the stock, takings or review.
- "Cook the plan" is available when a note shows, and none has a warning. It empties the pan, and rolls the notes that were showing in queue order, exactly as by hand, until the stall closes. The line under the pan counts those that were served, went to the stork and came undone.

## A perfect night

- An evening is perfect when everyone eats, and that night has never had a hint or a fatal roll. Going back, starting over and reloading forgive neither, and showing the solution counts as hints. Closing early, rolls that come undone and harmless rolls for the stork don't spoil it.
- Its review adds "A perfect night!", and the calendar gives the night a star for good. A later evening on a starred night is judged by the same rule, so it may not be called perfect. Takings are unchanged.
- Nothing reveals a fatal roll before the review.
- A night whose star is still to play for has an empty star in the calendar, and one that a hint or a fatal roll has spoiled has none. Tonight's star, full or empty, also shows beside the takings, and the two are always the same. Both stand out in light and dark high-contrast themes.
- A hint takes the empty star at once. **A fatal roll takes it only at the night's next review,** since a star that went any sooner would give the roll away. Once it has gone, it doesn't come back.
- When everyone ate and the night has no star, the review says why: a hint, an earlier roll that ran the stock short, or both. A night that has its star gets no such line.

## Saving

- Every move is saved at once, pencilling and rubbing out included. If storage is full, the player is warned and can play on, hints and solution included, but a reload loses what wasn't saved.
- Once there's room, a tab's next move saves all that it has played, on every night, and the warning goes. What other tabs saved meanwhile is kept.
- If two tabs played the same night, the save has the rolls and notes of the one that saved last, the higher best, and each customer's larger number of hints. A star or a fatal roll from either counts, and an empty star that has gone in either stays gone. Just looking at a night isn't playing it.
- A save is damaged if it has no list of nights, or if a night can't be read or has a field whose name no version of the game has written. A night that can't be read starts afresh, and one with an unknown field keeps the rest. A fault outside the nights, such as a bad number for the last night played, isn't damage.
- If the page opens on a damaged save, "Some saved progress couldn’t be read." shows until it's dismissed. It doesn't return once a move has been saved.
- Saving never destroys a damaged save's text. It's first copied to `ledger.unread`, and later ones to `ledger.unread.2` and so on. If there's no room for the copy, storage counts as full.

## Limits

- Nothing checks that a clue is fair. If one also fits another listed word, that word goes to the stork, and may be a fatal roll.
- The pan spells whatever the player builds, rude or not.
- A player who leaves a night in the pause before its review loses the empty star to a fatal roll, without seeing that review.
- At 390×844, the warning about saving can lie over "Roll it" until it's dismissed.
- In a dark contrast theme, "Everyone ate" is hard to read on tonight's row of the calendar.
- Damage that leaves a well-formed save, such as 9001 for 9000, isn't noticed.
- A browser has no lock on its storage, so two tabs' saves 20 ms apart can lose a move.
- Saves from before there were stars don't record past mistakes, so each of their nights is judged by the rolls and hints that it holds. A fatal roll that had been taken back is forgiven, and a win that had been started over has its star to play for.
- Saves from before there were empty stars don't record reviews. A fatal roll in one counts as reviewed if the stall is closed, or no such roll is still among the night's rolls. So a night that was saved between a second fatal roll and its review shows an empty star until then. A tab that's still running that version drops the record when it saves, and each night is then judged in this way.
- A fatal roll that full storage couldn't save is forgotten by a reload, as a hint is. Until it's saved, another tab doesn't know of it, and can earn the star.
- A tab that's still running the version from before stars drops every note, star and remembered fatal roll when it saves. Each night is then judged as in an old save.
- The 364 nights stay as they were published, repeats included. Nights 155 and 267 are the same puzzle in another order, STINKY is ordered on 62 nights, and the year uses only 229 of the list's 288 clues.

## What's proved

The proofs cover the game's rules, on every night. They share three gaps:

- They stop where the page takes over. That it calls the right rule, shows the answer in the right words and saves it is only tested.
- They don't cover reading a save from the browser, or working out the stars of an older version's save. A damaged save can lose takings, hints and stars.
- They don't rule out a crash, except where that's said below.

A *fatal roll* is one that leaves no way to serve everyone. The *ledger* is the record of every night's moves, best takings and star.

**The four rules** (roll.stet, stall.stet, evening.stet, game.stet, review.stet)

- **Rule 1.** A roll's word is its whole filling inside its wrapper, with a letter or more on each side.
- **Rule 2.** Every roll comes from the night's stock, and no two share a wrapper or a filling. A roll is accepted exactly when the stall is open, its ingredients are still there, and its word is listed. One that's refused changes nothing.
- **Rule 3** is checked each time that a night opens, and a night that failed would crash. The check is proved: it passes exactly when the orders are different listed words, and the stock can serve them all. That all 364 nights get made and pass it is only tested.
- **Rule 4.** The review blames a roll exactly when everyone can no longer be served, and it blames the first fatal one. It finds that everyone ate exactly when they did. That it names the right customers as having lost out is only tested.

**Playing a night** (game.stet, pan.stet, customer.stet, review.stet)

- **The pan** can open a wrapper at any gap between its letters, and nowhere else. It rolls just what it holds. Picking one ingredient leaves the other alone, and a note fills it with that very roll.
- **Meals.** A customer gets the first roll that spells their order, and the stork gets the other rolls.
- **Hints.** A hint is given exactly when the stall is open, and that customer is waiting and has one left. No move gives one back.
- **Takings.** Each customer who ate pays the price and a tip, less their hints, which never cost more than the tip. Feeding everyone with no hints earns all that the review calls possible.
- **Closing.** The stall is closed exactly when the player closed it, or nobody else can be served.
- **Going back** keeps just the rolls before the first fatal one. The night can then be won, and the stall is open if anyone is waiting. Starting over leaves no rolls.
- **The solution** serves everyone their own order from the night's stock, and uses no ingredient twice. It keeps the player's rolls that fed someone before the mistake. Working out the review and the solution can't crash, short of running out of stack or memory.
- **Paying for the solution** takes every remaining hint of those who are hungry, and none from anyone else. It costs what was quoted, just once, and leaves the takings so far alone.

**Notes and the plan** (game.stet, plan.stet)

- **Pencilling** is allowed exactly when the stall is open and that customer is waiting, and only then does their note show. Pencilling or rubbing out changes that one note, and nothing else. Starting over rubs them all out, and rolling, hints, closing and going back keep them.
- **Warnings.** A note is used up exactly when its chapati or omelet has gone. Any other note clashes exactly when it shares a chapati or an omelet with another that isn't used up.
- **Marks.** An ingredient's mark goes by how many notes have it, not counting used-up ones. That one note gives a pencil, and more give a warning sign, is only tested.
- **Notes give nothing away.** Their warnings and marks depend only on the notes that show and the stock that's left.
- **Cooking the plan** happens exactly when a note shows and none has a warning. It does just what rolling those notes by hand would, in queue order. Its counts add up to the notes, unless the stall closed. How they're split between "served" and "to the stork" is only tested.

**Stars** (game.stet, ledger.stet, review.stet)

- **A perfect night** is exactly one on which everyone ate, with no hint and no fatal roll. Every fatal roll is remembered, and no move forgives one.
- **The full star** is given exactly for a perfect night, unless the ledger already has a hint or a fatal roll for it. It's never taken away. That another tab's hint or fatal roll stops it too is only tested.
- **The empty star** shows on a night that has no full one, until a hint is taken or the stall closes after a fatal roll. Then it's gone for good. So a roll that leaves the stall open never takes it. That it stays through the pause between a closing roll and the review is only tested.
- **The reason for no star** is given exactly when everyone ate, the night wasn't perfect, and it has no full star. It names a hint exactly when there was one, and likewise a fatal roll.

**The ledger** (game.stet, ledger.stet)

- **Coming back to a night.** Replaying its moves restores it just as it was. Even edited moves can't give a game that breaks the four rules.
- **Recording a night** keeps its moves, and any hints or fatal roll that it already had, and leaves the other nights alone. Its best changes only when everyone ate, to the higher of the old best and tonight's.
- **Combining two tabs' ledgers** keeps the later one's rolls and notes for the nights that it has, and leaves the other nights alone. It keeps the higher best, and each customer's larger number of hints. A full star, a fatal roll or a lost empty star counts exactly when either tab has it.
- **No change to the ledger** lowers a best, drops a hint or forgets a fatal roll.

## What's only tested

- Reading the word list. Every night has a clue and a different person for each order, and its intended number of traps or more.
- That the nights never change. Each week has a checksum of its stock, orders and stray words, and night 40 is also read from the page.
- That a fatal roll always took from someone, that the review leaves nobody out whom it took from, and that there was another way to roll a wanted word. These are tried on every night's opening traps, and on drawn games from the whole year.
- That a game survives being written as JSON and read back, and that a save from the first version still loads. A save is checked as it's read, and a bad value in one night leaves the other nights alone. Each character of one save is changed in turn, and it counts as damaged exactly when reading loses part of a night. No drawn game's own save does, nor a win from each earlier version.
- That a night in a save from before stars is judged by its rolls and hints, and keeps that star or fatal roll once it's played again.
- That the star beside the takings is tonight's in the calendar, and that both have the right name. That one is solid and the other hollow was checked in pictures.
- That in light and dark high-contrast themes, each icon on the stall, the calendar and the review has a contrast of 3 to 1 or more, unless its button is disabled, and that only the full star is solid. Those themes are Chromium's emulation (test/contrast.mjs).
- That notes leave the review and the solution as they were, on drawn plans from the whole year, and that the page shows no fatal roll before the review.
- That saving resumes once there's room, and merges with the newest save. Two tabs make drawn moves while storage fills and empties, and after each one, both pages and the save are compared with a model (two_tabs.tests).
- That a damaged save's text is kept. Two tabs make moves in eight drawn sessions, while the save is damaged and Chromium's real storage fills and empties (views/damage.tests).
- That the page calls the right rule and keeps its answer, as when it charges for showing the solution. After every event in a page test, the game has to be in the ledger, and that has to be saved unless the latest try failed. A solution that shows has to be paid for, a review in which everyone ate can't leave an empty star, a reload has to open the same night, and whatever is in the pan has to be in stock (play.stet).
- That nothing in the pan is covered, and a tap on a + opens its gap. That's tried on 32 drawn nights and screens, and with the year's widest ingredients in the smallest pans (views/stove.tests).
- All that the page shows and does, including the review's wording and its roll number, the prices, hints, links, keys, the focus, reloads, two tabs, a damaged save and a phone's width. A fresh night 7 fits 390×844 and 820×700, with the pan empty or half filled, and notes cover no clue or hint at five sizes. That's with the test machine's fonts, and a night with longer clues can be taller.

No test can say that a clue is fair or that the tunes sound right, and nobody has listened to them.

## The code

It's all in site/src.

| Files | What they have |
|-|-|
| roll, stall, evening | The four rules, and their proofs |
| menu, words/ | The word list. Candidates were found with a spelling dictionary, and the clues were written for this game |
| nights, crowd | The first week, and the generator. Changing the generator or the word list can change the nights, so that links open other puzzles and saved rolls are dropped. nights.tests fails if it does |
| game, customer, people, pan, plan, review, ledger | The rest of the game, as plain values |
| play, keys, sound | The page's state |
| app, views/ | What's drawn |

Of Stet's own parts, the page uses the look, icons, dialog, tooltips and shortcuts. It leaves these:

- **extra/data_table,** since the review is a short numbered list whose order is its meaning.
- **extra/sortable,** since the player never puts anything in order, and a wrapper's letters mustn't move.
- **extra/undo,** since a roll is meant to be final until the review.
- **Toasts,** since what came of a roll belongs under the pan, and should stay until the next move. On a phone, a toast about a damaged save would cover the trays, so that message is one of the look's alerts.
