// One clause, drawn as a sentence in which each changeable word is a field.
import ../rules/best_market { Extreme }
import ../rules/calendar { Wind }
import ../rules/clauses { Amount, Clause, Condition, Order, Side }
import ../rules/goods { Good }
import ../rules/news { News }
import ../rules/ports { Port }
import ../rules/suggestions { ConditionKind, OrderKind }
import ../words/number_fields { NumberField }

// `name` is what a screen reader calls the clause, such as "Clause 2".
pub view ClauseFields(name: Str, clause: Clause, known: News, on.change: Clause) {
  fn set_condition(condition: Condition) { on.change(Clause { ..clause, condition }) }

  fn set_order(order: Order) { on.change(Clause { ..clause, order }) }

  <div class="sentence">
    <span>
      "At"
      <select
        aria-label="{name} port"
        value={clause.port}
        on.change={on.change(Clause { ..clause, port: value })}
      >
        <option value="">"any port"</option>
        for port in Port.all { <option value={port.name}>{port.label}</option> }
      </select>
    </span>
    <span>
      <select
        aria-label="{name} condition"
        class.unset={clause.condition == :always}
        value={suggestions.condition_kind(clause.condition)}
        on.change={set_condition(suggestions.condition_for(value, clause, known))}
      >
        for kind in ConditionKind.all { <option value={kind.name}>{kind.label}</option> }
      </select>
      <ConditionFields
        name="{name} condition"
        condition={clause.condition}
        on.change={set_condition(value)}
      />
    </span>
    <span>
      <select
        aria-label="{name} order"
        class="verb"
        value={suggestions.order_kind(clause.order)}
        on.change={set_order(suggestions.order_for(value, clause, known))}
      >
        for kind in OrderKind.all { <option value={kind.name}>{kind.label}</option> }
      </select>
      <OrderFields name={name} clause={clause} known={known} on.change={set_order(value)}/>
    </span>
  </div>
}

view ConditionFields(name: Str, condition: Condition, on.change: Condition) {
  match condition {
    :always => {}
    :price(good, side, bound) => {
      <GoodField name={name} good={good} on.change={on.change(:price(value, side, bound))}/>
      "is"
      <SideField name={name} side={side} on.change={on.change(:price(good, value, bound))}/>
      <AmountField name={name} amount={bound} on.change={on.change(:price(good, side, value))}/>
    }
    :cargo(good, side, bound) => {
      <SideField name={name} side={side} on.change={on.change(:cargo(good, value, bound))}/>
      <AmountField name={name} amount={bound} on.change={on.change(:cargo(good, side, value))}/>
      "lots of"
      <GoodField name={name} good={good} on.change={on.change(:cargo(value, side, bound))}/>
    }
    :purse(side, bound) => {
      <SideField name={name} side={side} on.change={on.change(:purse(value, bound))}/>
      <AmountField name={name} amount={bound} on.change={on.change(:purse(side, value))}/>
    }
    :wind(wind) => <select
      aria-label="{name} wind"
      value={wind}
      on.change={on.change(:wind(value))}
    >
      <option value={Wind.kusi.name}>"north"</option>
      <option value={Wind.kaskazi.name}>"home"</option>
    </select>
    :heard_price(port, good, side, bound) => {
      <PortField
        name={name}
        port={port}
        on.change={on.change(:heard_price(value, good, side, bound))}
      />
      "puts"
      <GoodField
        name={name}
        good={good}
        on.change={on.change(:heard_price(port, value, side, bound))}
      />
      <SideField
        name={name}
        side={side}
        on.change={on.change(:heard_price(port, good, value, bound))}
      />
      <AmountField
        name={name}
        amount={bound}
        on.change={on.change(:heard_price(port, good, side, value))}
      />
    }
    :heard_pirates(port) => <PortField
      name={name}
      port={port}
      on.change={on.change(:heard_pirates(value))}
    />
  }
}

// Choosing another good also suggests another limit, since gold's would make no sense for cloth.
view OrderFields(name: Str, clause: Clause, known: News, on.change: Order) {
  match clause.order {
    :buy(good, limit) => {
      <GoodField
        name={name}
        good={good}
        on.change={on.change(suggestions.buying(known, clause.port, value))}
      />
      "at"
      <AmountField name={name} amount={limit} on.change={on.change(:buy(good, value))}/>
      "or less"
    }
    :sell(good, limit) => {
      <GoodField
        name={name}
        good={good}
        on.change={on.change(suggestions.selling(known, clause.port, value))}
      />
      "at"
      <AmountField name={name} amount={limit} on.change={on.change(:sell(good, value))}/>
      "or more"
    }
    :sail(port) => <PortField name={name} port={port} on.change={on.change(:sail(value))}/>
    :sail_where(good, extreme) => {
      <GoodField name={name} good={good} on.change={on.change(:sail_where(value, extreme))}/>
      "is"
      <select
        aria-label="{name} market"
        value={extreme}
        on.change={on.change(:sail_where(good, value))}
      >
        for choice in Extreme.all { <option value={choice.name}>{choice.name}</option> }
      </select>
    }
    :wait(months) => {
      "up to"
      <input
        aria-label={NumberField.months.label_in(name)}
        inputmode="numeric"
        value={months}
        on.change={on.change(:wait(value))}
      />
      if months == 1 { "month" } else { "months" }
    }
  }
}

view PortField(name: Str, port: Port, on.change: Port) {
  <select aria-label="{name} place" value={port} on.change={on.change(value)}>
    for choice in Port.all { <option value={choice.name}>{choice.label}</option> }
  </select>
}

view GoodField(name: Str, good: Good, on.change: Good) {
  <select aria-label="{name} good" value={good} on.change={on.change(value)}>
    for choice in Good.all { <option value={choice.name}>{choice.name}</option> }
  </select>
}

view SideField(name: Str, side: Side, on.change: Side) {
  <select aria-label="{name} side" value={side} on.change={on.change(value)}>
    for choice in Side.all { <option value={choice.name}>{choice.name}</option> }
  </select>
}

view AmountField(name: Str, amount: Amount, on.change: Amount) {
  <input
    aria-label={NumberField.amount.label_in(name)}
    inputmode="numeric"
    value={amount}
    on.change={on.change(value)}
  />
}
