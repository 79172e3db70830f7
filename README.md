# Letters From Kilwa

A trading game in a web page, drawn in HTML and SVG. It's 1405, and you have two ships, 2,000 dinars and ten years. Each April you divide your coin among your captains and write each one a letter of simple clauses, such as "At Cambay, sell gold at 66 or more". Then the monsoon takes them away, and you can only wait.

    stet run --watch    # serves it at http://127.0.0.1:8080
    stet test
    stet prove

It's written in Stet, whose pages are experimental. It has been tried only in Chromium. Running and testing it need Node 22.15 or later, and a few tests need Chromium.

## How to play
1. Under **Orders**, set each captain's stake, and change any underlined word of the letter. Drag the clauses into order. The margin and the green strip rehearse the letter at the last prices that you know, which will be wrong by the time that the ship gets there. From the second year, **Try it in past years** shows how it would really have done.
2. **Send the fleet**, and watch the year go by from Kilwa.
3. Read the **Journals**. Each line opens to say why the clauses above it were passed over, and each port can show the chart as the captain knew it there.
4. Buy more ships under **Orders**, and send them to different ports, since your own dealings move the prices. The books close when the last ship of the tenth year is home.

The question mark at the top gives the rules of the winds, the markets, the trials and the shares. The game is saved in the browser as you go.

## The rules that it keeps
"Proved" means that it holds for every letter, stake and seed. It doesn't promise that the page never stops with an error, since some sums and limits are only checked as it runs.

The proofs cover the game's rules, and not the page around them. What the page draws and says, what it hands to the rules, and how it writes and reads a save are only tested. REVIEWS.md lists the bugs that are known there.

| Rule | Proved | Only tested |
|-|-|-|
| A letter can't be changed until its captain returns | A letter or stake that has been sent never changes, and a captain who is away can't be sent another. Sailing or buying a ship only adds to the game's record, and is dropped if it was chosen from an out-of-date record, as in a second tab. | That the right captains are sent, each with the draft and stake that you set. That a year is saved before it's shown, so that a reload can't take a letter back unless the save failed. That the player is told of each sailing that isn't saved, whatever two tabs have done. |
| Captains follow the first instruction that applies | The captain follows the first clause that applies, and each condition and order means what it says. If none applies, the captain heads home and sells there. None applies once the ship is back at Kilwa, and orders to sail or wait lapse after 18 months. Every lot keeps to its clause's price limit. No captain gets into debt, overloads the ship or sells what isn't aboard. | That the letter is read again after every lot. Keeping count of a call at a port, so that no clause undoes a trade there and a wait ends on time. |
| A captain sails for the best market | Of the ports that the wind allows, the captain picks the best by the news at hand, with ties settled as below. The order is only possible when that port strictly beats the price here. It never sends a ship where a plain order to sail couldn't. | That the table of prices lists the ports in the order that settles a tie. That a letter without this order plays as it did before. |
| Captains use only what they could know | A choice depends only on the letter, the ship's own state, the prices where it lies and the captain's news. A captain only hears the news of the port where the ship is, in that month. | That a port's prices, happenings and weather are the ones that the seed gives for that month, and how far a lot moves a price. |
| News travels no faster than ships | Every report that a port, a ship or the house holds is dated at least as long ago as the fastest passage from its port. It's passed on unchanged, and tells of no ship later than its date. A port only notes a ship in a month when it's there. The house has Kilwa's news and no other. | That a report was true on its date, that the winds could have brought it, and that it comes as soon as a ship does. The lengths of the passages, the record of old letters, and that "last heard of" gives the latest word. |
| The winds carry ships north in one season and home in the other | A ship can start a crossing just when the wind will last for its usual length, though a calm can then add a month. Whatever its letter says, every ship is home within 25 months, and no year runs forever. | Which ports lie downwind of which, and which share a coast. What calms, storms and pirates do, and to whom. That a ship could sail each leg of a passage as the chart draws it. |
| Journals show every choice | Each line is the choice that the letter gives for what the captain knew. The lines and the passages add up to the purse, the cargo and the months away. There's a line for each sailing, and the last line ends the voyage. The house gets a journal as soon as its voyage has ended, and never before. | That each line begins where the last one left off. The reasons that are given for passing over a clause, or for never using it, and that they allow for every reading between two lots. |
| Profits are divided by the agreed shares, and every coin goes to someone | A voyage ends at Kilwa with an empty hold. The wages, the repaid stake, the three shares and the alms add up to the purse. The crew is paid first, for every month away, and only goes short if it has had the whole purse. Each share is the agreed part of the profit, rounded down, and at most two coins are alms. The house is paid once for each voyage, as soon as it ends, and its strongbox is never overdrawn. | Each captain's share, wages, hold and price, and the house's worth. |
| A rehearsal knows what Kilwa knows | Just that it ends, with a finished voyage for each letter. | That it knows no more than Kilwa does, trades abroad at the old letters' prices, gives those letters their true dates, and is exactly right about the day of sailing. |
| A trial shows nothing later than Kilwa's news | Nothing in a trial's journal, whether a call, a report or either end of a passage, is later than Kilwa's latest news of that port. It tells nothing of the weather of a ship that leaves today. | That a trial stops no sooner than it must. |
| A trial is the same letter in a year that has gone by | There's a row for each earlier April, oldest first. A finished trial is a whole voyage of this very letter and stake, begun in that April. The count, the average and the worst are those of the finished trials, with the average rounded down. | That it meets the prices, weather, pirates, news and other ships that those months really had, so that the real letter and stake give the real voyage. Who was away, each trial's gain, and each clause's tally. That trying leaves the game and its save alone. |
| A saved game opens whole or not at all, and keeps its past | Given the moves that were read from a save, the game makes them all or refuses to open. It then has just their ships, letters, stakes and years. A move is refused just when the books are closed, the ship can't be bought, the stakes are more than the strongbox, or a captain is sent out of season, twice, while away or before being hired. | That reading a save finds all of its moves, and that a damaged one is noticed. When a ship can be bought, and when the books close. That whatever is saved opens again, which is also checked before each move is saved. That old saves give the same prices, voyages and payments as they did. |

Much of the last column is tested against a plain model of the game, lot by lot, on generated letters and seeds. It's in rules/plain_ocean.tests, rules/game.tests, rules/trials.tests and words/verdicts.tests, and takes only the seed's luck and the table of captains from the game. A saved game of ten years, with all six captains, replays to figures that were recorded from the game, and the model gives the same ones. Four seeds are checked to give the prices, weather and sailings that they always have.

Page tests read back the figures, journals, graphs and routes, and the first year's figures were worked out apart from the game.

## What the brief left open
- The captain's and the crew's shares are fixed when a captain joins. The house bears any loss, but risks only its stake.
- If a purse can't cover the wages, the crew takes what there is. The reckoning then says what the house lost and how far the crew went short, and the journal doesn't say that it was paid off. A rehearsal that ends so warns of the amount, under Orders and before sealing.
- No clause applies once a ship is back at Kilwa, not even one that names Kilwa. The captain sells the whole cargo at once, whatever it fetches, and the voyage ends.
- The note beside an unused clause goes by every reading of the letter, including those between two lots. If the clause applied at any of them, the note names the clause that came first at the last of those. Otherwise it gives the nearest miss.
- A journal's line for a run of lots says why each clause above was passed over at the first lot, and again wherever the reason changed.
- A ship that never leaves sells its cargo straight back, and may make a few dinars by it.
- "Wait up to 2 months" counts every month of that call, including any spent waiting for the wind.
- A captain with no stake stays in port. If the stakes come to more than the strongbox, the one that was set last is met first.
- Ships that are in one market in one month deal in the order that they were sent. A letter from a port quotes the town's price, without the house's own effect on it, and so does the table of prices. "What I knew here" shows the captain's news on landing.
- In a rehearsal, a captain's news of a port has the date of Kilwa's latest letter from there, until the captain calls there. It then has the date of that call. No word passes between the ships of a rehearsal.
- No ship is ever lost, so every journal comes home.
- Everyone's first game has the same winds, those of seed 1438, which bring pirates. A saved game keeps its own seed, also for "Replay the same years", and a new game can have new winds. Starting one always asks first.
- A dialog that asks a question opens at that question, on any screen. The focus starts there too, so Enter answers nothing, and Tab goes past each captain's warnings on its way to "Seal and sail".
- A passage is drawn along the quickest lanes that its own wind allows, so between Aden and Calicut or Malacca it follows the coast.
- The next rank is named until the books are closed.
- The green strip stays in sight beside a long letter, and never covers the captains' buttons or the stake.
- Each letter's Undo lasts until a reload, a new game or a change in another tab.
- A typed number is saved on Enter, or on leaving its field, so a reload before then loses it. A stake is a whole number of dinars, 0 or more, a clause's amount is a whole number from 0 to 99,999, and a wait is 1 to 12 months. Anything else keeps the old value, and unless it's blank, the page says what the field allows.
- If a save fails, the page says so and the game goes on, and the next save that works has all of it. The notice can be dismissed, but comes back with each sailing or purchase that isn't saved. A browser that's killed can lose the last minute's saves.
- If two tabs disagree after a failed save, the saved game wins. The tab that failed plays on without saving over it, and says so every year. A reload gives the saved game, and only starting again replaces it.
- A game is saved as its seed, its moves and the edition of the rules that it was played under, and is replayed when the page opens. Today's rules are edition 1, and so is a save that names none. A change to any price, choice or payment needs a new edition, or it would change the past of a saved game. The tests of golden/ten_years.json, the captains and the seeds are there to notice such a change.
- A save can't be read if it's damaged, if its edition is unknown, or if the house can't make all of one of its moves, which includes a year after the books have closed. The page then says so and starts the first game, even if another tab has just written that save. The old text stays where it is until the new game is saved, and is then kept under "letters-from-kilwa.unread". If that's taken, it goes under "letters-from-kilwa.unread.2", and so on.

## Sailing for the best market
"Sail for where gold is dearest" is an order like the others, for any good, and for "dearest" or "cheapest".
- The captain chooses among the ports that a plain "sail for" could set out for, from this port in this month. Kilwa is one of them, and reaching it ends the voyage.
- Those ports are judged by the captain's own news of them, however old it is, since that's all that a captain could know. News quotes the town's price, without the house's effect on it.
- If ports tie, the shorter passage wins, and then the port that's higher in the table of prices. That means the table's own order, from Kilwa to Malacca, however the player has sorted it.
- The chosen port's price must be strictly better than that of the next lot here, which does include the house's dealings. If it isn't, or there's no port to choose, the captain reads on, and the journal says which it was.
- What's aboard doesn't matter, and the order lapses after 18 months.
- The journal names the port, what it was chosen for, and the price that the news gave.
- A letter without this order plays as it always did, so the rules are still edition 1.

## Trials in past years
"Try it in past years" makes one trial of a captain's present letter and stake for each earlier April. It's offered under the rehearsal, and beside each letter that's about to be sealed, where it goes back to Orders and sends nothing.
- A trial starts from that April as it really was, with the prices, weather, pirates and news that those months had. The letter and stake take the place of those that the captain was sent with, or else the ship is added after that April's others. If the captain was away, there's no trial. The strongbox limits no stake, and no trial affects another.
- Every other ship sails when it really did, with its real letter and stake, even if the trial has made it late home from its last voyage. This captain's later sailings are left out, and so is the fleet that hasn't been sent yet.
- A trial may use each port up to the date of Kilwa's latest report from it, and Kilwa up to today. As soon as the captain would know anything later, by being there or by hearing of it, the trial is unfinished. It has no gain, and its journal ends with the last choice before then. The port that it was last sailing for isn't among those called at.
- So a trial never shows a price, happening or weather that's later than Kilwa's news of that port, nor the weather that this year's fleet will meet.
- Tried with the letter and stake that were really sent, a year gives just the journal and reckoning that came home.
- The count, the average, the worst gain and each clause's tally are over the finished trials alone. The average is rounded down, so −0.5 is −1.
- Trying changes nothing in the game or its save. The trials stay open, from one captain or year to the next, until they're closed or the page is reloaded. Nothing is worked out for them while they're closed.

## The code
| In site/src | What it has |
|-|-|
| rules/ | The game, with no vars or views, and all the claims. Start with letter.stet, voyage.stet and game.stet. |
| words/ | The English of clauses, journals and letters |
| chart/ | The map, and the ships on it |
| views/ | The rest of the page |
| golden/ | A saved game for the tests, which shouldn't be edited |
| state.stet, passing.stet, screen.stet | The saved game and its Undo, the year that's being watched, and what's open on the screen |

It uses Stet's look, icons, data tables, sortable lists, undo, dialogs, menus, notices, tabs and tooltips. It leaves out extra/zoomable, because the chart has no detail to zoom in on, and its labels grow on a phone. It leaves out toasts, because a letter has its own Undo and each year's news stays in a log. A clause's words are plain selects and not comboboxes, since none has more than eight choices.
