// The rules of the game, for the player.
import icons { Icon }
import widgets/dialog
import ../rules/clauses

pub view Help() {
  var is_open = false

  <button
    class="ghost icon tool"
    aria-label="How to play"
    data-tip="How to play"
    on.click={@is_open = true}
  >
    <Icon name={icons.circle_question_mark}/>
  </button>
  if @is_open {
    <dialog.Dialog class="help" aria-label="The customs of the sea" on.close={@is_open = false}>
      <header>
        <h2>"The customs of the sea"</h2>
        <button class="ghost icon" aria-label="Close" on.click={@is_open = false}>
          <Icon name={icons.x}/>
        </button>
      </header>
      <Customs/>
    </dialog.Dialog>
  }
}

view Customs() {
  <dl>
    <dt>"Letters"</dt>
    <dd>
      "A captain follows the first clause that applies, and reads again from the top after every lot. So put trades above sailings. If no clause applies, the captain heads for Kilwa, or waits for the wind to. Orders to sail or wait lapse after {clauses.term_months} months, and no clause applies once the ship is back at Kilwa."
    </dd>
    <dt>"Winds"</dt>
    <dd>
      "The kusi carries ships away from Kilwa from April to September, and the kaskazi brings them back from October to March. No ship starts a crossing that the wind won’t last for. The coast from Aden to Calicut is open all year. The chart gives each passage in months."
    </dd>
    <dt>"Markets"</dt>
    <dd>
      "Each lot that you buy raises the price, and each that you sell lowers it, for a few months. So a large fleet does best when it spreads out. The table of prices leaves out your own dealings, but a rehearsal allows for what you’ve sold in Kilwa. No clause undoes a trade during one call at a port. Whatever is brought home is sold at once, as is the cargo of a ship that never leaves."
    </dd>
    <dt>"Best market"</dt>
    <dd>
      "“Sail for where gold is dearest” leaves the port to the captain, who goes by the news at hand and chooses among the ports that the wind allows, Kilwa included. A tie goes to the shorter passage, and then to the port that’s higher in the table of prices. If there’s no port to choose, or none beats the price of the next lot here, the captain reads on. It’s the same for any good, and for “cheapest”. What’s aboard doesn’t matter, so add a condition if you care."
    </dd>
    <dt>"News"</dt>
    <dd>
      "News comes only by ship. A captain sees the market that the ship is in, and knows the others by whatever word has reached that port. Your rehearsal knows no more than you do."
    </dd>
    <dt>"Trials"</dt>
    <dd>
      "A rehearsal freezes the old prices and has fair weather. “Try it in past years” sends the same letter and stake from each earlier April instead, with the prices, weather, pirates and news that those months really had, and your other ships sailing as they did. A year in which the captain was away has no trial. If the captain would learn anything later than your latest news of a port, the trial stops there, unfinished, and counts for nothing until more news comes. These voyages never happened, and they change nothing."
    </dd>
    <dt>"Perils"</dt>
    <dd>
      "On a passage of two months or more, one ship in ten is becalmed for a month, and one in ten loses a fifth of its cargo in a storm. Pirates take a quarter of the cargo and the purse."
    </dd>
    <dt>"Shares"</dt>
    <dd>
      "Wages are paid first, and then your stake. The rest is profit, which is divided by the agreed shares, and the odd coins are given as alms. You bear any loss, but you risk only your stake. If a purse can’t cover the wages, the crew takes what there is and goes short of the rest. Your worth counts ships and stakes at what they cost."
    </dd>
    <dt>"Two tricks"</dt>
    <dd>
      "To mix a cargo, buy a good only “if you carry below” so many lots. To call at a port twice, give its clauses “if the wind blows north” on the way out, and “home” on the way back."
    </dd>
  </dl>
}
