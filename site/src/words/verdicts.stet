// How each clause of a letter fared over a whole voyage.
import ../rules/best_market { best_quote }
import ../rules/clauses { Clause, Condition }
import ../rules/letter { choose }
import ../rules/situation { Situation }
import ../rules/voyage { Voyage }
import ./journal
import ./phrases

pub data Verdict { was_followed: Bool, text: Text }

pub fn verdict(voyage: Voyage, position: Size) -> Verdict {
  uses = voyage.journal.filter(entry => entry.choice.clause == position)
  if uses.is_empty() {
    return Verdict { was_followed: false, text: why_unused(voyage, position) }
  }

  lots = uses.sum(entry => entry.lots()).with_noun("lot", "lots")
  text = match uses[0].choice.step {
    :buy(_) => "bought {lots}"
    :sell(_) => "sold {lots}"
    :wait => "waited {phrases.months(uses.size)}"
    else => if uses.size == 1 { "sailed" } else { "sailed {uses.size} times" }
  }

  Verdict { was_followed: true, text }
}

// The ways that a clause can miss being followed, from the nearest to the farthest. A condition is
// late in the list, so that it's only blamed if it never came true.
type Miss = price | only_the_homecoming | other_obstacle | condition | homecoming_and_more

// How far a clause was from being followed at one reading, compared field by field. An order to
// sell is judged where its good was aboard, so "I had no cloth" is only said by a captain who had
// none there. `rank` is the position of its Miss, and `gap` is how far off a number was.
data Remoteness { has_nothing_to_sell: Bool, rank: Int, gap: Int }
Remoteness is Ordered

fn remoteness(clause: Clause, here: Situation) -> Remoteness {
  has_nothing_to_sell = clause.order is :sell(good, _) and here.cargo.of(good) <= 0
  (miss, gap) = match (clause.obstacle(here), clause.order) {
    (some(:too_dear | :too_cheap), :buy(good, limit) | :sell(good, limit)) =>
      (Miss.price, (here.prices.of(good) - limit).abs())
    (some(:none_better), :sail_where(good, extreme)) => {
      best = best_quote(good, extreme, here.news) else panic("there was no port to choose")
      (Miss.price, (here.prices.of(good) - best.price).abs())
    }
    (some(:voyage_over), _) => (miss_at_homecoming(clause, here), 0)
    (some(:condition_unmet), _) => (Miss.condition, distance_from_bound(clause.condition, here))
    else => (Miss.other_obstacle, 0)
  }

  Remoteness { has_nothing_to_sell, rank: Int(miss), gap }
}

// Being home stops every clause, and so hides whatever else stood in this one's way. To find that
// out, this reads the clause as if the ship hadn't sailed yet, when the letter still has force.
fn miss_at_homecoming(clause: Clause, here: Situation) -> Miss {
  with_letter_in_force = Situation { ..here, has_sailed: false }
  if clause.obstacle(with_letter_in_force) is none {
    :only_the_homecoming
  } else {
    :homecoming_and_more
  }
}

fn distance_from_bound(condition: Condition, here: Situation) -> Int {
  match condition {
    :price(good, _, bound) => (here.prices.of(good) - bound).abs()
    :cargo(good, _, bound) => (here.cargo.of(good) - bound).abs()
    :purse(_, bound) => (here.purse - bound).abs()
    :heard_price(port, good, _, bound) => (here.news.of(port).scene.prices.of(good) - bound).abs()
    :always | :wind(_) | :heard_pirates(_) => 0
  }
}

fn why_unused(voyage: Voyage, position: Size) -> Text {
  clause = voyage.commission.letter[position]
  readings = voyage.journal
    .filter(entry => clause.port is none or clause.port == entry.situation.port())
    .flat_map(entry => entry.readings())

  if readings.last_where(here => clause.obstacle(here) is none) is some(here) {
    first = choose(voyage.commission.letter, here).clause else panic("custom overruled a clause")
    return "Clause {first + 1} came first."
  }

  nearest = readings.min_by(here => remoteness(clause, here))
    else return "I never called at {clause.port?.label else "a port"}."

  journal.excuse(clause, clause.obstacle(nearest) else panic("the clause applied"), nearest)
}
