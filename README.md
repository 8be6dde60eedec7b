# Roll One Word in Another

A word game at a Kampala chapati stall. Every order is one word rolled inside another: TEN inside PAT makes PATENT, for the customer who wants an inventor's protection.

It's a web page written in Stet. Stet's pages are experimental, and this one has only been tried in Chromium.

    stet run --watch    # serves the page and prints its address; needs Node 22.15 or later
    stet test           # needs Chromium
    stet prove
    stet release        # writes the site to site/dist

## How to play

Read the clues, pick a chapati and an omelet, choose a gap between the chapati's letters, and roll it. The arrow keys move the opening, R rolls, and Escape puts both back.

Some orders can be rolled two ways. HE(ATE)R and H(EAT)ER please the same customer, but the first takes the ATE that MANATEE needs. You aren't told until closing time.

The first week's nights are fixed, and grow from three customers to eight. The other 51 weeks are generated from the night's number, so `?night=40` is the same puzzle for everyone. They draw on 288 clues, so words do come back. Progress is kept in the browser.

## The rules

From the brief:

1. A roll keeps the filling whole, with at least one wrapper letter on each side.
2. Each ingredient is used once.
3. The evening's stock can always serve everyone.
4. The closing review names the first roll that made that impossible.

Decided here, where the brief is silent:

- Every clue shows from the start, and customers can be served in any order. There's no clock. Some nights have spare ingredients.
- A listed word that nobody's waiting for uses up its ingredients, and goes to the stork. A roll that's off the list comes undone and costs nothing. The list leaves out some rare and offensive words.
- The stall closes when nobody else can be served, or when the player closes early. From the review, the player can go back to just before the fatal roll, see a solution, or start over.
- A roll sells for 2,000 shillings and a tip of 1,000. A customer gives two hints, for 500 of the tip each. Going back keeps the hints, and starting over clears them. A night's best takings count only when everyone ate.

## What's proved

These hold for any stock and any rolls. They're about calls that return, so they don't say that nothing panics.

- **Rule 1.** A roll's word is its whole filling with its wrapper round it, and a letter or more on each side (roll.stet).
- **Rule 2.** An evening's rolls all come from its stock, and no two share a wrapper or a filling. A roll is accepted exactly when its ingredients are stocked and unused, and its word is listed (evening.stet).
- **Rule 3.** An evening opens exactly when its orders are different listed words, and some rolls would serve them all. The search for those rolls never gives a wrong answer, and never misses one (stall.stet). So the rule is checked each time that a night opens. That all 364 nights pass the check is tested, one by one.
- **Rule 4.** Everyone could still be served at every point before the roll that's found, and couldn't just after it. If none is found, they still can. A player who served everyone is never blamed, and going back leaves an evening that can be won (evening.stet).
- The pan only opens a wrapper between two letters (pan.stet). Hints never cost more than the tip, and a hungry customer pays nothing (customer.stet).

## What's only tested

- Reading the word list, and that each night has its intended number of traps or more.
- Who gets each roll, whom a fatal roll took from, the solution that's shown, and the takings.
- All that the page shows and does, including the review's wording and its roll number, hints, keys, reloads, two tabs, a damaged save and a phone's width.

No test can say that a clue is fair or that the tunes sound right, and nobody has listened to them.

## The code

It's all in site/src.

| Files | What they have |
|-|-|
| roll, stall, evening | The four rules, and their proofs |
| menu, words/ | The word list. Candidates were found with a spelling dictionary, and the clues were written for this game |
| nights, crowd | The first week, and the generator. Changing the word list changes the generated nights, and saved rolls that no longer fit are dropped |
| game, customer, people, pan, review, ledger | The rest of the game, as plain values |
| play, keys, sound | The page's state |
| app, views/ | What's drawn |

Of Stet's own parts, the page uses the look, icons, dialog, tooltips and shortcuts. It leaves these:

- **extra/data_table,** since the review is a short numbered list whose order is its meaning.
- **extra/sortable,** since the player never puts anything in order, and a wrapper's letters mustn't move.
- **extra/undo,** since a roll is meant to be final until the review.
- **Toasts,** since what came of a roll belongs under the pan, and should stay until the next move.
