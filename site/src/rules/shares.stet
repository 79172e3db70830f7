// How a voyage's purse is divided when the ship comes home.

// Shares are counted in qirats, of which there are 24 in the whole.
pub const qirats = 24
pub const crew_qirats = 2

pub type Coins = Int where it >= 0, "A sum of coins can’t be negative."
pub type CaptainQirats = Int where 0 <= it <= qirats - crew_qirats

pub fn house_qirats(captain: CaptainQirats) -> Int { qirats - crew_qirats - captain }

// Where each coin of a purse went. The last four fields are the profit.
pub data Settlement {
  wages: Coins,
  stake_repaid: Coins,
  house: Coins,
  captain: Coins,
  crew: Coins,
  alms: Coins,
}

pub fn Settlement.profit(self) -> Int { @house + @captain + @crew + @alms }

pub fn Settlement.paid_to_house(self) -> Int { @stake_repaid + @house }

spec fn is_fair(amount: Int, profit: Int, share: Int) -> Bool {
  amount * 24 <= profit * share < (amount + 1) * 24
}

// The crew's wages come first, and then the house's stake. What's left is profit. Each partner's
// share of it is rounded down, and the odd coins are given as alms.
pub fn settle(purse: Coins, stake: Coins, wages_due: Coins, captain: CaptainQirats) -> Settlement {
  // Every coin is assigned to someone, and none is made up.
  claim result.wages
      + result.stake_repaid
      + result.house
      + result.captain
      + result.crew
      + result.alms
    == purse

  spec gain = max(0, purse - wages_due - stake)
  claim result.wages == min(purse, wages_due)
  claim result.stake_repaid == min(stake, purse - result.wages)
  claim is_fair(result.captain, gain, captain) and is_fair(result.crew, gain, 2)
  claim is_fair(result.house, gain, 22 - captain)
  claim result.alms <= 2

  // No partner takes a profit from a voyage on which the house lost money or the crew went unpaid.
  claim if result.stake_repaid < stake or result.wages < wages_due {
    result.captain == 0 and result.crew == 0 and result.alms == 0
  }

  wages = min(purse, wages_due)
  stake_repaid = min(stake, purse - wages)
  profit = purse - wages - stake_repaid
  for_house = profit * house_qirats(captain) / qirats
  for_captain = profit * captain / qirats
  for_crew = profit * crew_qirats / qirats

  Settlement {
    wages,
    stake_repaid,
    house: for_house,
    captain: for_captain,
    crew: for_crew,
    alms: profit - for_house - for_captain - for_crew,
  }
}
