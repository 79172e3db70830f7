// How each clause of a letter fared over a whole voyage.
import ../rules/best_market { best_quote }
import ../rules/clauses { Clause, Condition }
import ../rules/letter { choose }
import ../rules/situation { Situation }
import ../rules/voyage { Voyage }
import ./journal
import ./phrases

pub data Verdict { was_followed: Bool, text: Text }

pub fn verdict(voyage: Voyage, position: Size) -> Verdict {
  uses = voyage.journal.filter(entry => entry.choice.clause == position)
  if uses.is_empty() {
    return Verdict { was_followed: false, text: why_unused(voyage, position) }
  }

  lots = uses.sum(entry => entry.lots()).with_noun("lot", "lots")
  text = match uses[0].choice.step {
    :buy(_) => "bought {lots}"
    :sell(_) => "sold {lots}"
    :wait => "waited {phrases.months(uses.size)}"
    else => if uses.size == 1 { "sailed" } else { "sailed {uses.size} times" }
  }

  Verdict { was_followed: true, text }
}

// The lower this is, the nearer the clause came to being followed. An order to sell is judged where
// its good was aboard, so "I had no cloth" is only said by a captain who had none there. Likewise a
// condition is only blamed if it never came true.
fn remoteness(clause: Clause, here: Situation) -> (Bool, Int, Int) {
  has_nothing_to_sell = clause.order is :sell(good, _) and here.cargo.of(good) <= 0
  (rank, gap) = match (clause.obstacle(here), clause.order) {
    (some(:too_dear | :too_cheap), :buy(good, limit) | :sell(good, limit)) =>
      (0, (here.prices.of(good) - limit).abs())
    (some(:none_better), :sail_where(good, extreme)) => {
      best = best_quote(good, extreme, here.news) else panic("there was no port to choose")
      (0, (here.prices.of(good) - best.price).abs())
    }
    (some(:voyage_over), _) => {
      would_apply_on_setting_out = clause.obstacle(Situation { ..here, has_sailed: false }) is none
      (if would_apply_on_setting_out { 1 } else { 4 }, 0)
    }
    (some(:condition_unmet), _) => (3, distance_from_bound(clause.condition, here))
    else => (2, 0)
  }

  (has_nothing_to_sell, rank, gap)
}

fn distance_from_bound(condition: Condition, here: Situation) -> Int {
  match condition {
    :price(good, _, bound) => (here.prices.of(good) - bound).abs()
    :cargo(good, _, bound) => (here.cargo.of(good) - bound).abs()
    :purse(_, bound) => (here.purse - bound).abs()
    :heard_price(port, good, _, bound) => (here.news.of(port).scene.prices.of(good) - bound).abs()
    :always | :wind(_) | :heard_pirates(_) => 0
  }
}

fn why_unused(voyage: Voyage, position: Size) -> Text {
  clause = voyage.commission.letter[position]
  readings = voyage.journal
    .filter(entry => clause.port is none or clause.port == entry.situation.port())
    .flat_map(entry => entry.readings())

  if readings.last_where(here => clause.obstacle(here) is none) is some(here) {
    first = choose(voyage.commission.letter, here).clause else panic("custom overruled a clause")
    return "Clause {first + 1} came first."
  }

  nearest = readings.min_by(here => remoteness(clause, here))
    else return "I never called at {clause.port?.label else "a port"}."

  journal.excuse(clause, clause.obstacle(nearest) else panic("the clause applied"), nearest)
}
