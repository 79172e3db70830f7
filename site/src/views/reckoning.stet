// Where every coin of a voyage's purse went.
import ../rules/shares { Settlement }
import ../rules/voyage { Voyage }
import ../words/phrases

pub data Payment { payee: Text, coins: Int, color: Literal }

pub fn payments(paid: Settlement, captain: Str) -> List<Payment> {
  [
    Payment { payee: "Wages", coins: paid.wages, color: "#7d8f99" },
    Payment { payee: "Your stake back", coins: paid.stake_repaid, color: "#c9ab6b" },
    Payment { payee: "Your share", coins: paid.house, color: "#2f7d52" },
    Payment { payee: captain, coins: paid.captain, color: "#b2412e" },
    Payment { payee: "The crew", coins: paid.crew, color: "#2b4f9e" },
    Payment { payee: "Alms", coins: paid.alms, color: "#2d2014" },
  ]
}

pub view Reckoning(voyage: Voyage) {
  live settlement = voyage.settlement()
  live commission = voyage.commission
  live loss = @commission.stake - @settlement.stake_repaid
  live unpaid = voyage.unpaid_wages()
  live outcome = if @unpaid > 0 {
    "The house lost {@loss.with_commas()}, and the crew went {@unpaid.with_commas()} short of its wages."
  } else if @loss > 0 {
    "The loss of {@loss.with_commas()} is yours alone."
  } else {
    "After wages, the profit is {@settlement.profit().with_commas()}."
  }

  <div class="sheet reckoning">
    <p>
      "Sent with {phrases.dinars(@commission.stake)}, and home in {phrases.months(voyage.situation.months_away)} with {voyage.situation.purse.with_commas()}. {@outcome}"
    </p>
    <Division payments={payments(@settlement, @commission.captain.label)}/>
  </div>
}

pub view Division(payments: List<Payment>) {
  <div class="bar" aria-hidden="true">
    for payment in payments key payment.payee {
      <span style.flex-grow={payment.coins} style.background-color={payment.color}></span>
    }
  </div>
  <dl class="payments">
    for payment in payments key payment.payee {
      <div style.border-color={payment.color}>
        <dt>{payment.payee}</dt>
        <dd>{payment.coins.with_commas()}</dd>
      </div>
    }
  </dl>
}
