# Letters From Kilwa

Letters From Kilwa is a trading game in a web page. It's 1405, and you have two ships, 2,000 dinars and ten years. Each April you divide your coin among your captains and write each one a letter of simple clauses, such as "At Cambay, sell gold at 66 or more". Then the monsoon takes them away, and you can only wait.

    stet run --watch    # serves it at http://127.0.0.1:8080
    stet test
    stet prove

It's written in Stet, whose pages are experimental, and has been tried only in Chromium. You need Node 22.15 or later to run it, and a few tests need Chromium.

## Play a first year
Everyone's first game has the same winds, so in a browser with no saved game it goes just like this.

1. Open **Orders**. Baraka has a stake of 900 dinars, and his letter tells him to buy gold, sell it at Cambay and buy cloth there. Zuhura has 1,100 dinars, and is to bring porcelain from Calicut. You can change any underlined word and drag the clauses into order, but leave them alone this time.
2. Look at the green strip, which rehearses Baraka's letter at the last prices that you know. It expects him home in January 1406 with +739. The margin says what each clause would do.
3. Press **Send the fleet**, and then **Seal and sail**. Watch the year go by, or press **Skip to April**.
4. Zuhura comes home in January with +1,214, and Baraka in February with +749. Your house is now worth 3,963.
5. Press **Read the journal** beside Baraka. It says why he was late: "We lay becalmed, and lost a month." Each line opens to say why the clauses above it were passed over.

From the second year, **Try it in past years** shows how a letter would really have done. Buy more ships under Orders, and send them to different ports, since your own dealings move the prices. The books close when the last ship of the tenth year is home. The question mark at the top explains the winds, the markets and the shares.

## What is proved, and what is only tested
What's proved holds for every letter, stake and seed. That doesn't promise that the page never stops with an error, since some sums and limits are only checked as it runs. The proofs cover the game's rules alone. What the page draws and says, what it hands to the rules, and how it writes and reads a save are only tested.

**Sealed letters.** It's proved that a letter or stake never changes once it's sent, and that a captain who is away can't be sent another. A sailing or a purchase only adds to the game's record, and is dropped if it was chosen from an out-of-date one. It's only tested that the drafts and stakes that you set are the ones sent, and that each year is saved before it's shown or else you're told.

**Following a letter.** It's proved that a captain follows the first clause that applies, that each condition and order means what it says, and that with no clause the captain heads home and sells there. No clause applies back at Kilwa, and orders to sail or wait lapse after 18 months. Every lot keeps to its price limit, and nobody gets into debt, overloads the ship or sells what isn't aboard. A captain who sails for the best market picks the best port that the wind allows, by the news at hand and with ties settled as below, and only if it strictly beats the price here. It's only tested that the letter is read again after every lot, that trades and months are counted rightly during a call, and that the table of prices has the order that settles a tie.

**News.** It's proved that a choice depends only on the letter, the ship, the local prices and the captain's news. A captain hears only the news of the port where the ship lies, and the house only Kilwa's. Every report is at least as old as the fastest passage from its port, is passed on unchanged, and tells of no ship later than its date. A port notes a ship only when it's there. It's only tested that a report was true, that the winds could have brought it, and that it comes as soon as a ship does. The prices and weather that a seed gives, how far a lot moves a price, the old letters and the choice of the latest word of a ship are only tested too.

**Winds.** It's proved that a ship can start a crossing just when the wind will last for its usual length, that every ship is home within 25 months, and that no year runs forever. The map, the lengths of the passages, the courses on the chart, and what calms, storms and pirates do are only tested.

**Journals.** It's proved that each line is the choice that the letter gives for what the captain knew, and that the lines and passages add up to the purse, the cargo and the months away. Each sailing has a line, and the last line ends the voyage. The house gets the journal as soon as the voyage has ended, and never before. It's only tested that each line begins where the last left off, and that the reasons in a journal and its margin are right.

**Money.** It's proved that a voyage ends at Kilwa with an empty hold, and that the wages, the repaid stake, the shares and the alms add up to the purse. The crew is paid first, for every month away, and goes short only if it has had the whole purse. Each share is the agreed part of the profit, rounded down, and at most two coins are alms. The house is paid once for each voyage, as soon as it ends, and is never overdrawn. Each captain's terms and the house's worth are only tested.

**Rehearsals and trials.** Of a rehearsal, it's only proved that it ends with a finished voyage for each letter. It's tested that it knows no more than Kilwa does, and is exactly right about the day of sailing. It's proved that there's a trial for each earlier April, that none tells of anything later than Kilwa's news or of today's weather, and that a finished one is a whole voyage of this very letter and stake. The count, the average and the worst gain are proved to be those of the finished trials. Each trial's own gain and the other rules for trials are only tested, including that one meets its year as it really was and stops no sooner than it must.

**Saved games.** It's proved that the game makes all of the moves that were read from a save, or else refuses to open. It then has just their ships, letters, stakes and years. A move is refused just when the books are closed, the ship can't be bought, the stakes are more than the strongbox, or a captain is sent out of season, twice, while away or before being hired. Reading the moves from a save is only tested, and misses some damage (see Known limits). It's also only tested when a ship can be bought, when the books close, and that old saves keep their past. Each move is checked before it's saved, so that the save will open again.

Many tests compare the game, lot by lot, with a plain model that shares none of its rules. Others pin a saved game of ten years and the luck of four seeds, or read back what the page shows.

## The rules
These add to the help in the game.

### Stakes and shares
- A captain with no stake stays in port. If the stakes come to more than the strongbox, the one that was set last is met first.
- The captain's and the crew's shares are fixed when a captain joins.
- The house bears any loss, but risks only its stake. If a purse can't cover the wages, the crew takes what there is. The reckoning then says what the house lost and how far the crew went short, and the journal doesn't say that it was paid off. A rehearsal that ends so warns of the amount, under Orders and before sealing.
- The Harbor names your next rank until the books are closed.

### Voyages
- No clause applies once a ship is back at Kilwa, not even one that names Kilwa. The captain sells the whole cargo at once, whatever it fetches, and the voyage ends. A ship that never leaves sells its cargo straight back, and may make a few dinars by it.
- "Wait up to 2 months" counts every month of that call, including any spent waiting for the wind.
- Ships that are in one market in one month deal in the order that they were sent.
- All news, including the table of prices, quotes the town's price without the house's own effect on it.
- No ship is ever lost, so every journal comes home.

### Sailing for the best market
- "Sail for where gold is dearest" works for any good, and for "cheapest" too. What's aboard doesn't matter, and it lapses after 18 months like any order to sail.
- The captain chooses among the ports that a plain "sail for" could set out for that month, including Kilwa, and judges them by the news at hand, however old it is.
- If ports tie, the shorter passage wins, and then the port that's higher in the table of prices. That means the table's own order, from Kilwa to Malacca, however you have sorted it.
- The chosen port's price must be strictly better than that of the next lot here, which does include the house's dealings. The journal then names the port, what it was chosen for, and the price that the news gave. If none is better, or there's no port to choose, the captain reads on, and the journal says which it was.

### Journals and their margins
- The reasons go by every reading of the letter, including those between two lots. A line says why each clause above was passed over at its first lot, and again wherever the reason changed.
- If an unused clause ever applied, its note names the clause that came first the last time. Otherwise the note gives the nearest miss.
- "What I knew here" shows the captain's news on landing.

### Rehearsals and trials
- In a rehearsal, a captain's news of a port has the date of Kilwa's latest letter from there. Once the captain calls there, it has the date of that call. No word passes between the ships.
- "Try it in past years" makes one trial of a captain's present letter and stake for each earlier April, unless the captain was away. It's offered under the rehearsal, and beside each letter that's about to be sealed, where it goes back to Orders and sends nothing.
- A trial has the prices, weather, pirates and news that its months really had, so the real letter and stake give just the journal and reckoning that came home. The trial takes the place of the captain's real voyage, or else sails after that April's other ships. The strongbox limits no stake.
- Every other ship sails when it really did, with its real letter and stake, even if the trial has made it late home. This captain's later sailings are left out, and so is the fleet that hasn't been sent yet.
- A trial shows no price, happening or weather that's later than Kilwa's news of that port, nor the weather that this year's fleet will meet. As soon as the captain would know anything later, by being there or by hearing of it, the trial is unfinished. It has no gain, its journal ends with the last choice before then, and the port that it was sailing for isn't among those called at.
- The count, the average, the worst gain and each clause's tally leave out the unfinished trials. The average is rounded down, so −0.5 is −1.
- A trial changes nothing in the game, its save or another trial. The trials stay open, from one captain or year to the next, until they're closed or the page is reloaded. Nothing is worked out for them while they're closed.

### Using the page
- A stake is a whole number of dinars, 0 or more. A clause's amount is a whole number from 0 to 99,999, and a wait is 1 to 12 months. Anything else keeps the old value, and unless it's blank, the page says what the field allows.
- A typed number is saved on Enter or on leaving its field, so a reload before then loses it.
- Each letter's Undo lasts until a reload, a new game or a change in another tab.
- A dialog that asks a question opens with the question in sight and the focus on it. So Enter answers nothing, and Tab passes each captain's warnings on its way to "Seal and sail".
- The green strip stays in sight beside a long letter, and never covers the captains' buttons or the stake.
- The chart draws a passage along the quickest lanes that its own wind allows, so between Aden and Calicut or Malacca it follows the coast.

### Saving and starting again
- The game is saved in the browser as you go, as its seed, its moves and its edition, and is replayed when the page opens. A browser that's killed can lose the last minute's saves.
- An edition is a version of the rules. Today's is edition 1, and so is a save that names none. A change to any price, choice or payment needs a new edition, or it would change the past of a saved game. The tests of golden/ten_years.json, the captains and the seeds are there to notice such a change.
- The first game has seed 1438, which brings pirates. A saved game keeps its own seed, also for "Replay the same years", and a new game can have new winds. Starting again always asks first.
- If a save fails, the page says so and the game goes on, and the next save that works has all of it. A dismissed notice comes back with each sailing or purchase that isn't saved. If another tab saves meanwhile, its game wins. The tab that failed plays on unsaved, a reload gives the saved game, and only starting again replaces it.
- A save can't be read if its text doesn't decode, if its edition is unknown, or if the house can't make all of one of its moves, such as a year after the books have closed. The page then says so and starts the first game, even if another tab has just written that save. The old text stays where it is until the new game is saved, and is then kept under "letters-from-kilwa.unread". If that's taken, it goes under "letters-from-kilwa.unread.2", and so on.

## Known limits
- A voyage that ends after waiting 12 months at Kilwa is missing from the Harbor's log, and its rehearsal doesn't warn that it misses the next April. Its money and journal are right.
- A save with a damaged field name or clause number can open with no notice. It may open as a new game, with a changed past, or with two clauses that change together.
- "Rows per page" in the Ledger vanishes once it's set to fit every voyage.
- The notice of a refused number stays until it's dismissed or the number is mended, even a year later.

## The code
| In site/src | What it has |
|-|-|
| rules/ | The game and all of its claims. Start with letter.stet, voyage.stet and game.stet. |
| words/ | The English of clauses, journals, letters and fields |
| chart/, views/ | The map, and the rest of the page |
| state.stet, draft_history.stet | The player's moves, and Undo |
| save_format.stet, saving.stet | What a save holds, and what happens when saving goes wrong |
| passing.stet, screen.stet | The year that's being watched, and what's open on the screen |
| helpers/, golden/ | What the tests share, and a saved game that shouldn't be edited |

The plain model is in rules/plain_ocean.tests, rules/game.tests and rules/trials.tests. Keep it and the spec functions apart from the code that they check, or one slip would change both.

The page uses Stet's look, icons, data tables, sortable lists, undo, dialogs, menus, notices, tabs and tooltips. It leaves out extra/zoomable, because the chart has no detail to zoom in on, and its labels grow on a phone. It leaves out toasts, because a letter has its own Undo and each year's news stays in a log. A clause's words are plain selects and not comboboxes, since none has more than eight choices.
