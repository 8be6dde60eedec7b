# Roll One Word in Another

This is a word game for anyone who likes clues and a little planning. You're the cook at a Kampala stall that rolls omelets inside chapatis, and here both are words. TEN inside PAT makes PATENT, for the customer who wants an inventor's protection. The aim is to make the night's stock stretch to the last customer.

The brief (SPEC.md) and the code call a chapati a *wrapper*, and an omelet a *filling*. This file uses the page's words.

## Run it, and win the first night

The game is a web page written in Stet. Stet's pages are experimental, and this one has only been tried in Chromium. You need Stet, and Node 22.15 or later. In this folder, run:

    stet run

1. Open the address that it prints. A first visit shows Monday, with three customers and their clues.
2. Pick the PAT chapati and the TEN omelet, choose the + between A and T, and press "Roll it". Nakato gets PATENT.
3. Roll ION in LESS, between L and E. Okello gets LIONESS.
4. Roll IN in POT, between O and T. Amina gets POINT.

A moment later, the closing review says "Everyone ate!", "A perfect night!" and "You took USh 9,000 of a possible 9,000."

The arrow keys also choose the gap, R rolls, and Escape puts both ingredients back. These commands are for working on the game:

    stet run --watch    # rebuilds the page as you edit
    stet test           # needs Chromium; --scripts also runs test/contrast.mjs
    stet prove
    stet release        # writes the site to site/dist

## The rules

A roll is written here with its omelet in brackets, as in PA(TEN)T. Some orders can be rolled two ways. On Tuesday, HE(ATE)R and H(EAT)ER please the same customer, but the first takes the ATE that MANATEE needs. A roll like that, which leaves no way to serve everyone, is a *fatal roll*.

The brief gives these four rules. Those that follow them were decided here.

1. A roll keeps the omelet whole, with at least one letter of the chapati on each side.
2. Each ingredient is used once.
3. The night's stock can always serve everyone.
4. The closing review names the first fatal roll.

### A night

- There are 364 nights. The first week is written by hand, and grows from three customers to eight. The others are generated from the night's number, so `?night=40` is the same puzzle for everyone.
- The plain address opens the night last played or chosen in the calendar, and a reload stays on the night that's showing.
- Every clue shows from the start, customers can be served in any order, and there's no clock. A customer gets the first roll that spells their order. Some nights have spare ingredients.
- The stall has a list of words, which leaves out some rare and offensive ones. A roll that's off the list comes undone and costs nothing. A listed word that nobody's waiting for uses up its ingredients, and goes to the stork that stands by the stall.
- The stall closes when nobody else can be served, or when the player closes early. Nothing reveals a fatal roll before the review that follows.
- From the review, the player can go back to just before the first fatal roll, see a solution, or start over with the whole stock. Closing early, reading the review and going back are free.

### Takings and hints

- A roll sells for 2,000 shillings and a tip of 1,000. A night's best takings count only when everyone ate, and never fall.
- A waiting customer gives two hints, for 500 of the tip each. Hints stay with their night for good, even if it's won and started over.
- Showing the solution takes every remaining hint of each customer who's still hungry, and its control gives that price beforehand, if there is one. It starts out hidden in every review.

### Notes and the plan

- Any complete roll in the pan, word or not, can be pencilled in as a waiting customer's *note*. That replaces their earlier note and empties the pan. Keys 1 to 8 do this by place in the queue, counting those who have eaten, and do nothing if nobody's waiting there.
- Notes are free, and give nothing away. What shows of them never depends on the answers or the word list, and they never change the stock, takings or review.
- Choosing a note puts its roll in the pan, and keeps the note. Rubbing one out leaves the pan alone.
- A note is hidden, and counts for nothing, while its customer is fed or the stall is closed. Going back and opening up again keep every note, and starting over rubs them all out.
- A note with an ingredient that's gone says "Used up". It can't be chosen, and marks and clashes with nothing. Other notes that share an ingredient each say "Clash". In the trays, a pencilled ingredient has a pencil, and a clashing one has a warning sign and a dashed edge. Both can still be picked.
- "Cook the plan" is available when a note shows, and none has a warning. It empties the pan, and rolls those notes in queue order, exactly as by hand, until the stall closes. The line under the pan counts those that were served, went to the stork and came undone.

### Stars

- A night is *perfect* when everyone eats, and it has never had a hint or a fatal roll. Going back, starting over and reloading forgive neither. Closing early, rolls that come undone and harmless rolls for the stork don't spoil it.
- The review then says "A perfect night!", and the night has a full star for good, which adds nothing to the takings. A later try at that night is judged by the same rule, so it may not be called perfect.
- An empty star is still to play for. A hint takes it at once, but a fatal roll takes it only at the night's next review, since any sooner would give the roll away. It never comes back.
- The calendar shows each night's star, and tonight's also shows beside the takings.
- When everyone ate and the night has no star, the review says why: a hint, an earlier roll that ran the stock short, or both.

### Saving

The browser keeps a *ledger* of every night's moves, best takings and star.

- Every move is saved at once, including notes and the charge for a solution. If storage is full, the player is warned and can still make every move. Once there's room, a tab's next move saves all that it has played, on every night, and the warning goes.
- What other tabs saved is kept. If two played the same night, the ledger has the rolls and notes of the one that saved last, the higher best, and each customer's larger number of hints. A full star, a fatal roll or a lost empty star counts if either has it. Just looking at a night isn't playing it.
- A save is *damaged* if it has no list of nights, or if a night can't be read or has a field that no version of the game has written. A night that can't be read starts afresh, and one with an unknown field keeps the rest. A fault outside the nights, such as a bad number for the last night played, isn't damage.
- If the page opens on a damaged save, "Some saved progress couldn’t be read." shows until it's dismissed. It doesn't return once a move has been saved.
- Before a damaged save is replaced, its text is copied to `ledger.unread`, and later ones to `ledger.unread.2` and so on. If there's no room for the copy, storage counts as full.

### The screen

- On any screen from 320 pixels wide, all that's in the pan shows whole, and a tap on a + opens that gap.
- Full and empty stars stand out in light and dark high-contrast themes.

## Limits

- Nothing checks that a clue is fair. If one also fits another listed word, that word goes to the stork, and may be a fatal roll.
- The pan spells whatever the player builds, rude or not.
- The nights stay as they were published, repeats included. Nights 155 and 267 are the same puzzle in another order, STINKY is ordered on 62 nights, and the year uses only 229 of the list's 288 clues.
- A player who leaves a night in the pause before its review loses the empty star to a fatal roll, without seeing that review.
- At 390×844, the warning about saving can lie over "Roll it" until it's dismissed.
- In a dark contrast theme, "Everyone ate" is hard to read on tonight's row of the calendar.
- A reload forgets whatever full storage couldn't save, even a hint or a fatal roll. Until that's saved, another tab doesn't know of it, and can earn the star.
- A browser has no lock on its storage, so two tabs' saves 20 ms apart can lose a move.
- Damage can lose takings, hints and stars. If it leaves a well-formed save, such as 9001 for 9000, it isn't noticed.
- Saves from before there were stars don't record past mistakes, so each night is judged by the rolls and hints that it holds. A fatal roll that had been taken back is forgiven, and a win that had been started over has its star to play for.
- Saves from before there were empty stars don't record reviews. A fatal roll in one counts as reviewed if the stall is closed, or no such roll is still among the night's rolls. So a night that was saved between a second fatal roll and its review shows an empty star until then.
- A tab that's still running one of those versions saves in its own form, and each night is then judged as an old one. Both drop the record of reviews, and the earlier also drops every note, star and remembered fatal roll.

## What's proved

`stet prove` proves what follows for every night and any moves. The proofs stop where the page takes over, and don't cover reading a save or judging an older version's. They don't rule out a crash, except in working out the review and the solution, which can only run out of stack or memory.

- **Rules 1, 2 and 4** always hold. A roll is accepted exactly when the stall is open, its ingredients are there and its word is listed, and one that's refused changes nothing. The review blames a roll exactly when there was a fatal one, and finds that everyone ate exactly when they did.
- **Rule 3** is checked each time that a night opens, and a night that failed would crash. The check is proved to pass exactly when the orders are different listed words, and the stock can serve them all.
- **The pan** opens a chapati at any gap and nowhere else, and rolls just what it holds. Picking one ingredient leaves the other alone, and a note fills it with that very roll.
- **A night** follows its rules on who gets a roll, when the stall closes, going back and starting over. After going back, it can be won, and the stall is open if anyone is waiting. Each move leaves the rest of the game as it was.
- **Takings and hints** follow their rules on what a customer pays, when a hint is given and kept, and the night's best. Hints never cost more than the tip, and feeding everyone with none earns all that the review calls possible.
- **The solution** serves everyone their own order from the stock, and keeps the rolls that fed someone before the mistake. It costs what was quoted, just once, and nothing from those who have eaten.
- **Notes** follow their rules on when they're allowed, shown, kept, used up and clashing. Warnings and marks depend only on the notes that show and the stock that's left. Cooking the plan is available just when its rule says, and does what rolling by hand would. Its counts add up to the notes, unless the stall closed.
- **Stars** follow their rules on which nights are perfect, when a star is earned and lost, and the reason for no star. Every fatal roll is remembered, and a roll that leaves the stall open never takes the empty star.
- **The ledger** records a night without touching the others, and combines two tabs by the rule above. No change to it lowers a best, or loses a hint, a fatal roll or a full star. Replaying a night's moves restores it just as it was, and even edited moves can't break the four rules.

## What's only tested

- **The nights.** The word list can be read, and all 364 nights get made and open. Each has a clue and a different person for each order, and at least its intended number of tempting fatal rolls. A checksum for each week shows that they never change.
- **The review's explanation.** A fatal roll always took from someone, the review names just those customers, and a wanted word could have been rolled another way. That's tried on each night's tempting first rolls, and on random games.
- **Parts of the notes.** One note gives a pencil, and more give a warning sign. A plan's counts are rightly split between "served" and "to the stork", and notes leave the review and the solution as they were.
- **Parts of the stars.** Another tab's hint or fatal roll stops a full star, and the empty star stays through the pause before a review.
- **Saves.** Random games come back from their text, and each older version's saves open and are judged as described. Each character of one save is changed in turn, and it counts as damaged exactly when a night loses by it.
- **Two tabs.** They make random moves while storage fills and empties, and both pages and the save are compared with a model. Eight more sessions do that with damaged saves in Chromium's real storage, and check that no text is destroyed.
- **The page.** Tests read back what it shows and does, including its wording, prices, links, keys and focus, and the example above. After every event, the `tested claim`s in play.stet and saving.stet check that it's in step with the ledger and the stock.
- **The screen.** The pan is tried on 32 random nights and screens, and with the widest ingredients in the smallest pans. A fresh night 7 fits 390×844 and 820×700, with the pan empty or half filled, and notes cover no clue or hint at five sizes. That's with the test machine's fonts, and a night with longer clues can be taller.
- **Contrast.** In Chromium's emulated contrast themes, each icon on the stall, the calendar and the review has a contrast of 3 to 1 or more, unless its button is disabled. Only the full star is solid, which in the ordinary theme was only checked in pictures.

No test can say that the tunes sound right, and nobody has listened to them.

## The code

The game is in site/src. A file's tests are beside it, with the same name and the ending .tests.

| Files | What they have |
|-|-|
| roll, stall, evening | The four rules, and their proofs |
| menu, words/ | The word list. Candidates were found with a spelling dictionary, and the clues were written for this game |
| nights, crowd | The first week, and the generator. Changing the generator or the word list can change the nights, so that links open other puzzles and saved rolls are dropped. nights.tests fails if it does |
| game, customer, people, pan, plan, review | The rest of a night, as plain values |
| ledger, entry | The ledger's rules, and one night's entry as each version saved it |
| save_text | Reading a save, and telling whether it's damaged. A new saved field has to be added to its list |
| save_slot, saving | What the browser has stored, and what this tab has yet to save |
| play, keys, sound | Tonight's state, and the player's moves |
| app, views/ | What's drawn |
| saving.tests, two_tabs.tests | Saving, full storage and other tabs, and the model of two tabs |
| old_saves.tests, views/damage.tests, views/star.tests | The page's tests of older versions' saves, damaged saves and stars |
| helpers.tests, player.tests, samples.tests | What the tests share: rolls, a player's steps, and the text of saves |

Of Stet's own parts, the page uses the look, icons, dialog, tooltips and shortcuts. It leaves these:

- **extra/data_table,** since the review is a short numbered list whose order is its meaning.
- **extra/sortable,** since the player never puts anything in order, and a chapati's letters mustn't move.
- **extra/undo,** since a roll is meant to be final until the review.
- **Toasts,** since what came of a roll belongs under the pan, and should stay until the next move. On a phone, a toast about a damaged save would cover the trays, so that message is one of the look's alerts.
