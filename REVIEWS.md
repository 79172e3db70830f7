# Reviews
Three of the bugs below still stand: 3 and 4 of the first review, and 4 of the second. The other six have been fixed.

## 2027-01-09, at 434d12a
Five bugs were seen. Three are about saving, and two about what the page shows. None was found in the captains' choices, the news, the trials or the money.

**What was tried.** 400 generated games of ten years, on 400 seeds, checking that purses add up, that ships are home in time, that a rehearsal uses only Kilwa's news and is right about the day of sailing, that a trial of the real letter gives the real voyage, and that every line and margin can be worded. In Chromium: six more such games at 390 by 800 with random clicks and reloads, the ticket's cases, 22 odd numbers in a stake and a limit, double clicks, six letters of 104 clauses with the trials open (no delay to speak of), two tabs, full storage, and damaged saves.

### Bugs, worst first
All start from the first game, seed 1438. "Sail" means Send the fleet, Seal and sail, and Skip to April. Storage was filled and freed with `tab.set_storage_full`.

1. **After one failed save and a change in another tab, a tab stops saving, though there's room.**
   - Input: Sail once. Fill the storage, sail again, and dismiss the notice. Free the storage. In a second tab, set Baraka's stake to 500, and close that tab. In the first tab, sail three more years, and reload.
   - Right: The three years are saved, or the player is told that they can't be. README.md says "The game is saved in the browser as you go" and "If a save fails, the page says so".
   - Seen: The first tab plays on to year 6, worth 11,679, with no notice and nothing saved. The reload gives year 2, worth 3,963. If the notice isn't dismissed it stays up, and still nothing is saved. Without the second tab, all the years are saved.

2. **Once the notice of a failed save is dismissed, later failures are silent.**
   - Input: Sail once. Fill the storage, sail again, and dismiss "Your changes couldn't be saved on this device." Sail three more years with the storage still full, and reload.
   - Right: The page says that those years weren't saved, by "If a save fails, the page says so". As it is, the player can't tell this from saving that works again.
   - Seen: No notice in years 4, 5 or 6, just as when the saves succeed. The reload goes from year 6 back to year 2.

3. **A save with a damaged field name opens as a new game, without a word.** Only damage to the stored text leads here.
   - Input: Sail twice, which gives year 3, worth 6,131. In the text under "letters-from-kilwa", change `"moves"` to `"movez"`, and reload.
   - Right: "Your saved game couldn't be read", with the text kept under "letters-from-kilwa.unread". README.md says that a save "opens whole or not at all", and "can't be read if it's damaged".
   - Seen: Year 1, worth 2,000, and no notice. The next sailing replaces the save, whose text is then only under "letters-from-kilwa.replaced". Changing `"chronicle"` to `"chronicIe"` does the same, and also changes the seed to 1402.

4. **The Harbor never tells of a voyage that ends after waiting a year at Kilwa.**
   - Input: Change clause 2 of Baraka's usual letter to "At Kilwa, wait up to 12 months". Sail twice.
   - Right: One of the two years' logs has "Baraka is home", with his +20 and the button for his journal, like every other voyage. The log should account for what the strongbox gained.
   - Seen: The first year's log says "Baraka is away". The second's has only Zuhura's +1,653, though the strongbox goes from 2,314 to 4,887, which is 920 more than that. The voyage is under Journals, and the money is right. This came up 20 times in the 400 generated games.

5. **The chart draws the passage between Aden and Calicut by way of Mogadishu.**
   - Input: Case 3 of the ticket, in which Baraka sails from Aden to Calicut in June. Or write "At Kilwa, sail for Calicut" and "At Calicut, sail for Aden", which he does in July. Look at the rehearsal's route.
   - Right: The route follows the coast, past Hormuz and Cambay. The help says that it's "the coast from Aden to Calicut" that is open all year, and the rules allow no passage toward Mogadishu from either port before October.
   - Seen: The route runs down to Mogadishu against the kusi, and turns back there. It lies on top of the legs from and to Kilwa, and nothing is drawn on the coast.

### For the owner to decide
README.md names each of these, so they aren't counted as bugs.
- **A reload after a failed save takes back sealed letters,** even once the player has seen how the years went. Should the fleet sail if the year can't be saved?
- **A save that can't be read is kept, but the page has no way to get it back.** Its notice promises a copy, which only the browser's developer tools can reach. Should the page offer it?
- **A typed number is lost by a reload before Enter.** A stake typed as 123 came back as 900.
- **A stake of 1 dinar buys a whole voyage's news.** Baraka went to Calicut and Malacca for a loss of 1, and his crew went 65 short.

## 2027-01-09, a second review, at c727c96
Four more bugs were seen, all small. Three are about what the page tells the player, and one needs a damaged save. None was found in the captains' choices or the money. The code hasn't changed since the review above, so its five bugs still stand.

**What was tried.** The built page in Chromium, with the browser's own keys, mouse, touch and storage:
- Writing: dragging clauses by mouse, finger and keyboard, also with a number half typed; leaving a half-typed number by seven different controls; the stake's slider; and the margin and warnings of a dozen letters.
- Watching: whole years without skipping, with Journals open as the ships came in; a finished game; and sorting and paging the tables.
- Saving: storage that's really full, storage that's blocked, a killed browser, coming Back to a tab after another has played on, and starting again in another tab.
- Old saves: three games of ten years, played on the page as it was at 415eb62. All 99 voyages open today with the same ports, clauses, mishaps and payments.
- Looks: all five tabs of a finished game at eight widths from 320 to 1,024, dark mode, and the sealing dialog with six ships.

No other browser was tried.

### Bugs, worst first
All but the second start from the first game, seed 1438, in April 1405.

1. **The margin gives the wrong reason for a clause that only applied partway through a run of lots.**
   - Input: End Baraka's usual letter with "At Cambay, if you carry below 5 lots of gold, sell gold at 50 or more". Read the note beside it. Then send him, and read "What came of your letter".
   - Right: "Clause 3 came first.", as the page says when the clause has no condition. The letter is read again after every lot, and this clause applied with 4, 3, 2 and 1 lots aboard. Moved above clause 3, it sells 4 lots.
   - Seen: "I carried 17 lots of gold.", both times. That blames a condition which came true, so the player would mend the number when it's the order of the clauses that's wrong.
   - Likewise, "At Cambay, if you carry above 14 lots of cloth, buy porcelain at 100 or less" as clause 5 gets "The hold was full.", though it applied from 15 lots to 29. Moved above clause 4, it buys 12 lots in the rehearsal, which goes from +739 to +831.

2. **With a large fleet, the sealing dialog opens scrolled past its first warnings.**
   - Input: Open site/src/golden/ten_years.json as a save's chronicle, cut off before its tenth sailing, so that six captains are in port. Give Baraka a stake of 1. At 375 by 667, press Send the fleet.
   - Right: The dialog opens at its question, and the player meets each warning before "Seal and sail". README.md says that short wages are warned of "under Orders and before sealing".
   - Seen: It opens at its foot, 339 pixels down, with "Seal and sail" in sight. The question, all of Baraka's entry and "The crew would go 53 dinars short of its wages." are out of sight until it's scrolled up. That warning is also out of sight at 1,366 by 650. At 390 by 800 it shows, but his name doesn't.

3. **A rehearsal gives old news a later date than it has.**
   - Input: End Baraka's usual letter with "At Cambay, if the news from Malacca puts porcelain below 40, sail for Calicut".
   - Right: "My news of Malacca, from January 1404, put porcelain at 48." That's the letter under News, 15 months old, and the help says "Your rehearsal knows no more than you do."
   - Seen: "My news of Malacca, from October 1404, put porcelain at 48." Kilwa has no such letter, and the price looks nine months fresher than it is. The same clause for Kilwa says January 1404.

4. **A save with a damaged clause number opens without a word, and a change to one clause then overwrites another.** Only damage to the stored text leads here.
   - Input: Add a clause to Baraka's letter. In the text under "letters-from-kilwa", change `"id":1` to `"id":0`, and reload. Change clause 1's limit to 60.
   - Right: Either "Your saved game couldn't be read", since README.md says that a save "can't be read if it's damaged", or else a change to clause 1 alone.
   - Seen: No notice. Clauses 1 and 2 both become "At Kilwa, buy gold at 60 or less", and "At Kilwa, sail for Cambay" is gone.

### For the owner to decide
README.md names the first two, and the rest do little harm, so they aren't counted as bugs.
- **A killed browser takes back sealed letters, with no notice.** Killed 1 or 8 seconds after reaching year 4, worth 8,374, the game reopened in year 2, worth 3,963. Killed after 70 seconds, it lost nothing. Should a sealed year outlast a crash?
- **A letter that's copied over can be lost for good.** "Copy from…" doesn't ask first. After "A blank sheet" for Baraka, either a reload or a change to Zuhura's stake in another tab took away his Undo.
- **A ship that waits 12 months at Kilwa and never leaves misses next April's sailing, with no warning of that.** The rehearsal's only warning is "No clause takes Baraka out of Kilwa.", and the next April he's "away".
- **"Rows per page" in the Ledger vanishes once it's set to fit every voyage,** as with 50 for 36 voyages. It comes back after a visit to another of the desk's tabs.
