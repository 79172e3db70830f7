import ./chart/chart { Chart }
import ./rules/game { Game }
import ./views/letter_book { LetterBook }
import ./views/markets { MarketKey, Markets }

var game_now = Game(1402)

view Page() {
  <div class="page light">
    <header class="masthead"><h1>"Letters From Kilwa"</h1></header>
    <main>
      <section class="ocean" aria-label="The ocean">
        <Chart news={@game_now.house.news}></Chart>
        <Markets known={@game_now.house.news}/>
        <MarketKey/>
      </section>
      <section class="desk"><LetterBook house={@game_now.house}/></section>
    </main>
  </div>
}
