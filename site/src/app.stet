// The page: the chart and the markets on one side, and the merchant's desk on the other.
import widgets/tabs
import widgets/tooltips
import ./screen { Tab }
import ./state
import ./views/harbor { Harbor }
import ./views/journals { Journals }
import ./views/ledger { Ledger }
import ./views/letter_book { LetterBook }
import ./views/masthead { Masthead }
import ./views/orders { Orders }
import ./views/outlook { Outlook }
import ./views/refusals { Refusals }
import ./views/save_notices { UnreadableSave, Unsaved }

view Page() {
  <div class="page light">
    <Masthead/>
    <main>
      <UnreadableSave/>
      <Outlook/>
      <Desk/>
    </main>
    <div class="notices"><Unsaved/><Refusals/></div>
    <tooltips.Tooltips/>
  </div>
}

view Desk() {
  <section class="desk" aria-label="Your desk">
    <div id="desk-top"></div>
    <tabs.Tabs
      id="desk"
      aria-label="Desk"
      items={Tab.all}
      selected={screen.tab}
      on.select={screen.show(value)}
    >
      view label(tab) { {tab.label} }
    </tabs.Tabs>
    <tabs.Panel id="desk">
      match screen.tab {
        :harbor => <Harbor/>
        :orders => <Orders/>
        :journals => <Journals/>
        :news => <LetterBook house={state.house}/>
        :ledger => <Ledger/>
      }
    </tabs.Panel>
  </section>
}
