// How each clause of a letter fared over a whole voyage.
import ../rules/clauses { Obstacle }
import ../rules/voyage { Voyage }
import ./journal
import ./phrases

pub data Verdict { was_followed: Bool, text: Text }

pub fn verdict(voyage: Voyage, position: Size) -> Verdict {
  uses = voyage.journal.filter(entry => entry.choice.clause == position)
  if uses.is_empty() {
    return Verdict { was_followed: false, text: why_unused(voyage, position) }
  }

  lots = uses.sum(entry => entry.lots).with_noun("lot", "lots")
  text = match uses[0].choice.step {
    :buy(_) => "bought {lots}"
    :sell(_) => "sold {lots}"
    :wait => "waited {phrases.months(uses.size)}"
    else => if uses.size == 1 { "sailed" } else { "sailed {uses.size} times" }
  }

  Verdict { was_followed: true, text }
}

// The lower this is, the nearer the clause came to being followed.
table remoteness(obstacle: Obstacle) -> Int {
  :too_dear or :too_cheap     => 0
  :other_port or :voyage_over => 2
  else                        => 1
}

fn why_unused(voyage: Voyage, position: Size) -> Text {
  clause = voyage.commission.letter[position]
  if voyage.journal.last_where(entry => clause.obstacle(entry.situation) is none) is some(entry) {
    return "Clause {(entry.choice.clause else panic("custom overruled a clause")) + 1} came first."
  }

  misses =
    voyage.journal.filter_map(entry => (try clause.obstacle(entry.situation), entry.situation))
  (obstacle, here) = misses.min_by(miss => remoteness(miss.0)) else panic("the journal is empty")
  if obstacle is :other_port | :voyage_over {
    return "I never called at {clause.port?.label else "a port"}."
  }

  journal.excuse(clause, obstacle, here)
}
