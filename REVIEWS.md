# Reviews

## 2027-01-09, at 434d12a
Five bugs were seen. Three are about saving, and two about what the page shows. None was found in the captains' choices, the news, the trials or the money.

**What was tried.** 400 generated games of ten years, on 400 seeds, checking that purses add up, that ships are home in time, that a rehearsal uses only Kilwa's news and is right about the day of sailing, that a trial of the real letter gives the real voyage, and that every line and margin can be worded. In Chromium: six more such games at 390 by 800 with random clicks and reloads, the ticket's cases, 22 odd numbers in a stake and a limit, double clicks, six letters of 104 clauses with the trials open (no delay to speak of), two tabs, full storage, and damaged saves.

### Bugs, worst first
All start from the first game, seed 1438. "Sail" means Send the fleet, Seal and sail, and Skip to April. Storage was filled and freed with `tab.set_storage_full`.

1. **After one failed save and a change in another tab, a tab stops saving, though there's room.**
   - Input: Sail once. Fill the storage, sail again, and dismiss the notice. Free the storage. In a second tab, set Baraka's stake to 500, and close that tab. In the first tab, sail three more years, and reload.
   - Right: The three years are saved, or the player is told that they can't be. README.md says "The game is saved in the browser as you go" and "If a save fails, the page says so".
   - Seen: The first tab plays on to year 6, worth 11,679, with no notice and nothing saved. The reload gives year 2, worth 3,963. If the notice isn't dismissed it stays up, and still nothing is saved. Without the second tab, all the years are saved.

2. **Once the notice of a failed save is dismissed, later failures are silent.**
   - Input: Sail once. Fill the storage, sail again, and dismiss "Your changes couldn't be saved on this device." Sail three more years with the storage still full, and reload.
   - Right: The page says that those years weren't saved, by "If a save fails, the page says so". As it is, the player can't tell this from saving that works again.
   - Seen: No notice in years 4, 5 or 6, just as when the saves succeed. The reload goes from year 6 back to year 2.

3. **A save with a damaged field name opens as a new game, without a word.** Only damage to the stored text leads here.
   - Input: Sail twice, which gives year 3, worth 6,131. In the text under "letters-from-kilwa", change `"moves"` to `"movez"`, and reload.
   - Right: "Your saved game couldn't be read", with the text kept under "letters-from-kilwa.unread". README.md says that a save "opens whole or not at all", and "can't be read if it's damaged".
   - Seen: Year 1, worth 2,000, and no notice. The next sailing replaces the save, whose text is then only under "letters-from-kilwa.replaced". Changing `"chronicle"` to `"chronicIe"` does the same, and also changes the seed to 1402.

4. **The Harbor never tells of a voyage that ends after waiting a year at Kilwa.**
   - Input: Change clause 2 of Baraka's usual letter to "At Kilwa, wait up to 12 months". Sail twice.
   - Right: One of the two years' logs has "Baraka is home", with his +20 and the button for his journal, like every other voyage. The log should account for what the strongbox gained.
   - Seen: The first year's log says "Baraka is away". The second's has only Zuhura's +1,653, though the strongbox goes from 2,314 to 4,887, which is 920 more than that. The voyage is under Journals, and the money is right. This came up 20 times in the 400 generated games.

5. **The chart draws the passage between Aden and Calicut by way of Mogadishu.**
   - Input: Case 3 of the ticket, in which Baraka sails from Aden to Calicut in June. Or write "At Kilwa, sail for Calicut" and "At Calicut, sail for Aden", which he does in July. Look at the rehearsal's route.
   - Right: The route follows the coast, past Hormuz and Cambay. The help says that it's "the coast from Aden to Calicut" that is open all year, and the rules allow no passage toward Mogadishu from either port before October.
   - Seen: The route runs down to Mogadishu against the kusi, and turns back there. It lies on top of the legs from and to Kilwa, and nothing is drawn on the coast.

### For the owner to decide
README.md names each of these, so they aren't counted as bugs.
- **A reload after a failed save takes back sealed letters,** even once the player has seen how the years went. Should the fleet sail if the year can't be saved?
- **A save that can't be read is kept, but the page has no way to get it back.** Its notice promises a copy, which only the browser's developer tools can reach. Should the page offer it?
- **A typed number is lost by a reload before Enter.** A stake typed as 123 came back as 900.
- **A stake of 1 dinar buys a whole voyage's news.** Baraka went to Calicut and Malacca for a loss of 1, and his crew went 65 short.
