# Letters From Kilwa

A trading game in a web page, drawn in HTML and SVG. It's 1405, and you have two ships, 2,000 dinars and ten years. Each April you divide your coin among your captains and write each one a letter of simple clauses, such as "At Cambay, sell gold at 66 or more". Then the monsoon takes them away, and you can only wait.

    stet run --watch    # serves it at http://127.0.0.1:8080
    stet test
    stet prove

It's written in Stet, whose pages are experimental. It has been tried only in Chromium. Running and testing it need Node 22.15 or later, and a few tests need Chromium.

## How to play
1. Under **Orders**, set each captain's stake, and change any underlined word of the letter. Drag the clauses into order. The margin and the green strip rehearse the letter at the last prices that you know, which will be wrong by the time that the ship gets there. From the second year, **Try it in past years** shows how it would really have done.
2. **Send the fleet**, and watch the year go by from Kilwa.
3. Read the **Journals**. Each line opens to say why the clauses above it were passed over, and each port can show the chart as the captain knew it there.
4. Buy more ships under **Orders**, and send them to different ports, since your own dealings move the prices. The books close when the last ship of the tenth year is home.

The question mark at the top gives the rules of the winds, the markets, the trials and the shares. The game is saved in the browser as you go.

## The rules that it keeps
"Proved" means for every input, in any call that returns. Overflow, indexes and each plain `require` are checked as the page runs, wherever they aren't proved.

| Rule | Proved | Only tested |
|-|-|-|
| A letter can't be changed until its captain returns | Nothing in a game changes a letter or a stake that has been sent, and a captain who is away can't be sent another. Any letter that the desk sends is the draft that it finds for that captain. Recording a move only adds to the save, and a move from a tab that's behind is dropped. | Finding that draft, who is sent and with what stake, and that the house accepts all that the desk sends. That the page saves the year before it shows it, so that a reload can't take a letter back unless the save failed. |
| Captains follow the first instruction that applies | The choice is the first clause that applies, with each condition and order meaning what it says. None applies once the ship is back at Kilwa, none undoes a trade during one call, and orders to sail or wait lapse after 18 months. Custom decides only if none does, and then heads home and sells there. Every single lot keeps to its clause's price limit. No captain gets into debt, overloads the ship or sells what isn't aboard. | That a run of lots ends just when the letter would give another choice. Keeping count of what has been bought and sold in a port, and of the months spent there. |
| A captain sails for the best market | The port is the best in the captain's news of those that the wind allows, with ties settled as below. The clause applies just when one of them strictly beats the price here, within 18 months, and under its own port and condition. It never sends a ship where a plain order to sail couldn't. | The port, price and reasons that the journal and the margin give. That the table of prices lists the ports in the order that settles a tie. That a letter without this order plays as it did before. |
| They use only what they could know | A choice is made from the letter and one `Situation`. Its prices are those of the market where the ship lies, and the captain hears only that port's news, in that month. | That a port's prices, happenings and weather are the ones that the seed gives for that port and month, and how far a lot moves a price. |
| News travels no faster than ships | Every report that a port, a ship or the house holds is dated at least the fastest passage ago, and has no sighting that's later than its date. A port notes a ship down only in a month when it's there. Reports are passed on whole, and the house's news is just Kilwa's. | That a report was true on its date, that the winds could have brought it, and that it comes as soon as a ship does. The lengths of the passages, the letter book, and that "last heard of" gives the latest sighting. |
| The winds carry ships north in one season and home in the other | A crossing is open just when its wind lasts for its usual length, and every crossing that's made keeps to that. A calm can add a month. Whatever its letter says, every ship is home within 25 months, and no year or rehearsal runs forever. | Which ports share a coast, and what calms, storms and pirates do to whom. |
| Journals show every choice | Each line is the choice that the letter gives for what the captain knew. The lines and the passages add up to the purse, the cargo and the months away. There's a line for each sailing, and the last line ends the voyage. The house has a journal as soon as its voyage has ended, and never before. | That each line begins where the last one left off. The wording, the reasons in the margin, and that the page shows nothing of a voyage before the ship is home. |
| Profits are divided by the agreed shares, and every coin goes to someone | A voyage ends at Kilwa with an empty hold. The crew is paid for every month away, as far as the purse goes. The wages, the stake, the three shares and the alms add up to the purse. Each share is the agreed part of the profit, rounded down, and at most two coins are alms. The house is paid once for each voyage that it sent, out of that voyage's purse, as soon as it has ended. Its strongbox is never overdrawn. The wages that are paid and those that go short add up to what was owed, and they only go short if the house gets nothing back. | Each captain's share, wages, hold and price, and the house's worth. That the rehearsal, the reckoning and the journal tell of short wages. |
| A rehearsal knows what Kilwa knows | That it ends, and gives a finished voyage for each letter. | That it trades abroad at the old letters' prices, and is exactly right about the day of sailing. Choosing what it's given, and picking this year's voyages out of its answer. |
| A trial shows nothing later than Kilwa's news | No line of a trial's journal is written in a port, or has news of one, later than Kilwa's latest report from it. No passage that it tells of left or landed later than that, and none left today. | That a trial stops no sooner than it must, and that the page shows nothing else of its voyage. |
| A trial is the same letter in a year that has gone by | There's a row for each earlier April, oldest first. A finished trial is a whole voyage of this very letter and stake, begun in that April. The count, the average and the worst are those of the finished trials' gains, with the average rounded down. | Who was away, which other ships sail and in what order, and the real voyage beside a trial. That the letter and stake that were really sent give just the voyage that came home. Each trial's gain, each clause's tally, and that trying leaves the game and its save alone. |
| A saved game opens whole or not at all, and keeps its past | A replay that succeeds has every ship, letter, stake and year of the save, and no others. A move is refused just when the books are closed, the ship can't be bought, or a sailing sends a captain out of season, twice, away or unhired, or stakes more than the strongbox. | When a ship can be bought. That the page only opens a save that replays and is of a known edition, and otherwise says so and keeps the text. That whatever it saves opens again, which is also checked before each move is saved. A saved game of ten years, with all six captains, replays to known figures, in the rules and on the page. Four seeds give the same prices, weather and sailings as they always have. |

Much of the last column is tested against a plain model of the game, lot by lot, on generated letters and seeds. It's in rules/plain_ocean.tests, rules/game.tests and rules/trials.tests, and takes only the seed's luck and the table of captains from the game. The saved game's figures were recorded from the game, and the model gives the same ones.

Nothing about what the page draws is proved. Page tests read back its figures, journals, graphs and routes, and the first year's figures were worked out apart from the game.

## What the brief left open
- The captain's and the crew's shares are fixed when a captain joins. The house bears any loss, but risks only its stake.
- If a purse can't cover the wages, the crew takes what there is. The reckoning then says what the house lost and how far the crew went short, and the journal doesn't say that it was paid off. A rehearsal that ends so warns of the amount, under Orders and before sealing.
- No clause applies once a ship is back at Kilwa, not even one that names Kilwa. The captain sells the whole cargo at once, whatever it fetches, and the voyage ends.
- A ship that never leaves sells its cargo straight back, and may make a few dinars by it.
- "Wait up to 2 months" counts every month of that call, including any spent waiting for the wind.
- A captain with no stake stays in port. If the stakes come to more than the strongbox, the one that was set last is met first.
- Ships that are in one market in one month deal in the order that they were sent. A letter from a port quotes the town's price, without the house's own effect on it, and so does the table of prices. "What I knew here" shows the captain's news on landing.
- No ship is ever lost, so every journal comes home.
- Everyone's first game has the same winds, those of seed 1438, which bring pirates. A saved game keeps its own seed, also for "Replay the same years", and a new game can have new winds. Starting one always asks first.
- The next rank is named until the books are closed.
- The green strip stays in sight beside a long letter, and never covers the captains' buttons or the stake.
- Each letter's Undo lasts until a reload, a new game or a change in another tab.
- A typed number is saved on Enter, or on leaving its field, so a reload before then loses it. A stake is a whole number of dinars, 0 or more, a clause's amount is a whole number from 0 to 99,999, and a wait is 1 to 12 months. Anything else keeps the old value, and unless it's blank, the page says what the field allows.
- If a save fails, the page says so and the game goes on. A browser that's killed can lose the last minute's saves.
- A game is saved as its seed, its moves and the edition of the rules that it was played under, and is replayed when the page opens. Today's rules are edition 1, and so is a save that names none. A change to any price, choice or payment needs a new edition, or it would change the past of a saved game. The tests of golden/ten_years.json, the captains and the seeds are there to notice such a change.
- A save can't be read if it's damaged, if its edition is unknown, or if the house can't make all of one of its moves, which includes a year after the books have closed. The page then says so and starts the first game, even if another tab has just written that save. The old text stays where it is until the new game is saved, and is then kept under "letters-from-kilwa.unread", which holds the latest such text.

## Sailing for the best market
"Sail for where gold is dearest" is an order like the others, for any good, and for "dearest" or "cheapest".
- The captain chooses among the ports that a plain "sail for" could set out for, from this port in this month. Kilwa is one of them, and reaching it ends the voyage.
- Those ports are judged by the captain's own news of them, however old it is, since that's all that a captain could know. News quotes the town's price, without the house's effect on it.
- If ports tie, the shorter passage wins, and then the port that's higher in the table of prices. That means the table's own order, from Kilwa to Malacca, however the player has sorted it.
- The chosen port's price must be strictly better than that of the next lot here, which does include the house's dealings. If it isn't, or there's no port to choose, the captain reads on, and the journal says which it was.
- What's aboard doesn't matter, and the order lapses after 18 months.
- The journal names the port, what it was chosen for, and the price that the news gave.
- A letter without this order plays as it always did, so the rules are still edition 1.

## Trials in past years
"Try it in past years" makes one trial of a captain's present letter and stake for each earlier April. It's offered under the rehearsal, and beside each letter that's about to be sealed, where it goes back to Orders and sends nothing.
- A trial starts from that April as it really was, with the prices, weather, pirates and news that those months had. The letter and stake take the place of those that the captain was sent with, or else the ship is added after that April's others. If the captain was away, there's no trial. The strongbox limits no stake, and no trial affects another.
- Every other ship sails when it really did, with its real letter and stake, even if the trial has made it late home from its last voyage. This captain's later sailings are left out, and so is the fleet that hasn't been sent yet.
- A trial may use each port up to the date of Kilwa's latest report from it, and Kilwa up to today. As soon as the captain would know anything later, by being there or by hearing of it, the trial is unfinished. It has no gain, and its journal ends with the last choice before then. The port that it was last sailing for isn't among those called at.
- So a trial never shows a price, happening or weather that's later than Kilwa's news of that port, nor the weather that this year's fleet will meet.
- Tried with the letter and stake that were really sent, a year gives just the journal and reckoning that came home.
- The count, the average, the worst gain and each clause's tally are over the finished trials alone. The average is rounded down, so −0.5 is −1.
- Trying changes nothing in the game or its save. The trials stay open, from one captain or year to the next, until they're closed or the page is reloaded. Nothing is worked out for them while they're closed.

## The code
| In site/src | What it has |
|-|-|
| rules/ | The game, with no vars or views, and all the claims. Start with letter.stet, voyage.stet and game.stet. |
| words/ | The English of clauses, journals and letters |
| chart/ | The map, and the ships on it |
| views/ | The rest of the page |
| golden/ | A saved game for the tests, which shouldn't be edited |
| state.stet, passing.stet, screen.stet | The saved game and its Undo, the year that's being watched, and what's open on the screen |

It uses Stet's look, icons, data tables, sortable lists, undo, dialogs, menus, notices, tabs and tooltips. It leaves out extra/zoomable, because the chart has no detail to zoom in on, and its labels grow on a phone. It leaves out toasts, because a letter has its own Undo and each year's news stays in a log. A clause's words are plain selects and not comboboxes, since none has more than eight choices.
