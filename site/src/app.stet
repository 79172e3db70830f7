// The page: the chart and the markets on one side, and the merchant's desk on the other.
import widgets/tabs
import ./chart/chart { Chart }
import ./chart/ships { HomeWaters, Rumors }
import ./passing
import ./screen { Tab }
import ./state
import ./views/harbor { Harbor }
import ./views/masthead { Masthead }
import ./views/letter_book { LetterBook }
import ./views/markets { MarketKey, Markets }
import ./views/orders { Orders }

view Page() {
  <div class="page light">
    <Masthead/>
    <main>
      <section class="ocean" aria-label="The ocean">
        <Chart news={state.house.news}>
          <Rumors house={state.house}/>
          if passing.traffic is some(traffic) {
            <HomeWaters traffic={traffic} progress={passing.progress}/>
          }
        </Chart>
        <Markets known={state.house.news}/>
        <MarketKey/>
      </section>
      <Desk/>
    </main>
  </div>
}

view Desk() {
  <section class="desk" aria-label="Your desk">
    <tabs.Tabs
      id="desk"
      aria-label="Desk"
      items={Tab.all}
      selected={screen.tab}
      on.select={screen.show(value)}
    >
      view label(tab) { {tab.label} }
    </tabs.Tabs>
    <tabs.Panel id="desk">
      match screen.tab {
        :harbor => <Harbor/>
        :orders => <Orders/>
        :letters => <LetterBook house={state.house}/>
      }
    </tabs.Panel>
  </section>
}
