// How a letter would have done in the years that have gone by, as far as Kilwa's news can tell.
import ./calendar
import ./captains { Captain }
import ./fortune { Fortune }
import ./house { Homecoming, House }
import ./news { News }
import ./ocean { Ocean }
import ./ports { Port }
import ./situation { Situation }
import ./voyage { Commission, Entry, Passage, Voyage }

// An unfinished trial has only the part of its voyage that may be told.
pub type Outcome = away | unfinished(List<Entry>, List<Passage>) | finished(Voyage)

// `real` is the voyage that the captain really began in that April.
pub data Trial { april: Int, outcome: Outcome, real: Homecoming? }

// This is none unless the trial finished.
pub fn Trial.voyage(self) -> Voyage? {
  if @outcome is :finished(voyage) { voyage } else { none }
}

// `aprils` has the ocean as it was in each earlier April, before that year's fleet was sent. Those
// know more than Kilwa does, so they're kept private.
pub type Past { house: House, aprils: List<Ocean> }
  claim every year, april in @aprils { april.month == 12 * year }
  claim @aprils.size == max(0, @house.month().ceil_div(12))

// The house's books say what was sent and when, and the rest follows from the seed.
pub fn Past.new(seed: Int, take house: House) -> Past {
  claim result.house == house

  var ocean = Ocean(Fortune { seed }), aprils = List<Ocean>()
  while ocean.month < house.month() {
    aprils.push(ocean)
    for commission in sent_in(ocean.month, house) { ocean.launch(commission) }
    for _ in 0..calendar.months_in_year { ocean.pass_month() }
  }

  Past { house, aprils }
}

fn sent_in(month: Int, house: House) -> List<Commission> {
  house.ventures.filter(venture => venture.began == month).map(venture => venture.commission)
}

// Gives a trial for each earlier April, oldest first.
pub fn Past.trials(self, commission: Commission) -> List<Trial> {
  claim result.size == max(0, @house.month().ceil_div(12))
  claim every year, trial in result { trial.april == 12 * year }
  claim every trial in result { tells_only_what_is_known(trial.outcome, @house.news) }

  // A trial only has a gain if this very letter and stake left in that April, and came home.
  claim every trial in result {
    if trial.outcome is :finished(voyage) {
      voyage.commission == commission and voyage.began == trial.april and voyage.stage == :finished
    }
  }

  @aprils.map(april => Trial {
    april: april.month,
    outcome: try_from(april, commission, @house),
    real: real_voyage(commission.captain, april.month, @house),
  })
}

spec fn tells_only_what_is_known(outcome: Outcome, known: News) -> Bool {
  match outcome {
    :away => true
    :unfinished(entries, passages) => are_known(entries, passages, known)
    :finished(voyage) => are_known(voyage.journal, voyage.passages, known)
  }
}

// This shares no code with `is_beyond`, which it judges.
spec fn are_known(entries: [Entry], passages: [Passage], known: News) -> Bool {
  // A line has the prices where it was written, and its reasons may quote news of any other port.
  are_lines_known = every entry in entries {
    here = entry.situation
    here.month() <= known.of(here.port()).month
      and every port: Port { here.news.of(port).month <= known.of(port).month }
  }

  // A passage has the weather of the port that it left, and the pirates of the one that it reached.
  are_passages_known = every passage in passages {
    passage.left <= known.of(passage.from).month and passage.landed <= known.of(passage.to).month
  }

  // Nobody can learn what weather awaits a ship that leaves today or later.
  are_lines_known
    and are_passages_known
    and every passage in passages { passage.left < known.month }
}

fn real_voyage(captain: Captain, april: Int, house: House) -> Homecoming? {
  house.ventures.first_where(
    it => it.began == april and it.commission.captain == captain
  )?.homecoming
}

fn try_from(april: Ocean, commission: Commission, house: House) -> Outcome {
  if april.voyages.any(
    it => it.commission.captain == commission.captain and it.stage != :finished
  ) {
    return :away
  }

  as_far_as_known(sail_again(april, commission, house), house.news)
}

// Sails until the ship is home, or else to the end of today's business.
fn sail_again(april: Ocean, commission: Commission, house: House) -> Voyage {
  claim result.commission == commission and result.began == april.month
  claim result.stage == :finished or result.situation.month() > house.month()
  claim terminates

  var ocean = copy april, fleet = sent_in(april.month, house)
  place = fleet.find_where(it => it.captain == commission.captain) else fleet.size
  if place < fleet.size { fleet[place] = commission } else { fleet.push(commission) }
  number = april.voyages.size + place
  for at, sent in fleet {
    invariant ocean.month == april.month and ocean.voyages.size == april.voyages.size + at
    invariant at <= place or is_sent(ocean, number, commission, april.month)

    ocean.launch(sent)
  }

  while ocean.voyages[number].stage != :finished and ocean.month <= house.month() {
    decreases house.month() + 1 - ocean.month
    invariant is_sent(ocean, number, commission, april.month)

    ocean.pass_month()
    for sent in sent_in(ocean.month, house) {
      if sent.captain != commission.captain { ocean.launch(sent) }
    }
  }

  ocean.voyages[number]
}

spec fn is_sent(ocean: Ocean, number: Int, commission: Commission, month: Int) -> Bool {
  ocean.voyages.get(number) is some(voyage)
    and voyage.commission == commission
    and voyage.began == month
}

// Cuts a voyage off before the first month in which its captain knew more than Kilwa does. A
// passage is only told if it landed before then.
fn as_far_as_known(take voyage: Voyage, known: News) -> Outcome {
  claim tells_only_what_is_known(result, known)

  // Nothing is held back from a voyage that stayed within the news.
  claim if not is_beyond(voyage.situation, known)
      and not voyage.journal.any(entry => is_beyond(entry.situation, known)) {
    result == :finished(voyage)
  }

  situations = voyage.journal.map(entry => entry.situation) + [voyage.situation]
  end = situations.filter(here => is_beyond(here, known)).map(here => here.month()).min()
    else return :finished(voyage)

  :unfinished(
    voyage.journal.filter(entry => entry.situation.month() < end),
    voyage.passages.filter(passage => passage.landed < end),
  )
}

// Whether the captain knows something later than Kilwa does, by being there or by hearing of it.
fn is_beyond(here: Situation, known: News) -> Bool {
  here.month() > known.of(here.port()).month
    or here.news.reports.any(report => report.month > known.of(report.port).month)
}

// `followed` has, for each clause, the number of finished trials in which it was followed.
pub data Tally { finished: Int, average: Int, worst: Int, followed: List<Int> }

// Only finished trials count, so this is none if there aren't any.
pub fn tally(trials: [Trial], clauses: Size) -> Tally? {
  spec home = trials.filter_map(trial => trial.voyage())
  claim (result is none) == every trial in trials { trial.outcome is not :finished(_) }
  claim if result is some(it) {
    it.finished == trials.count(trial => trial.outcome is :finished(_))
      and it.average * it.finished
        <= home.sum(voyage => voyage.gain())
        < (it.average + 1) * it.finished
      and (every voyage in home { it.worst <= voyage.gain() })
      and any voyage in home { it.worst == voyage.gain() }
  }

  voyages = trials.filter_map(trial => trial.voyage())
  gains = voyages.map(voyage => voyage.gain())
  worst = try gains.min()
  Tally {
    finished: voyages.size,
    average: gains.sum().floor_div(voyages.size),
    worst,
    followed: List.filled_by(
      clauses,
      position => voyages.count(
        voyage => voyage.journal.any(entry => entry.choice.clause == position)
      ),
    ),
  }
}
