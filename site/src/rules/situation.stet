// All that a captain knows when making a choice. Instructions are judged against this and nothing
// else, so they can't depend on a distant market or on the future.
import ./goods { Good, PerGood }
import ./news { News }
import ./ports { Port }

pub data Situation {
  news: News,
  // What the next lot of each good would be bought or sold for here.
  prices: PerGood,
  purse: Int,
  hold: Int,
  cargo: PerGood = PerGood {},
  bought_here: List<Good> = [],
  sold_here: List<Good> = [],
  months_here: Int = 0,
  months_away: Int = 0,
  has_sailed: Bool = false,
}

pub fn Situation.port(self) -> Port { @news.place }

pub fn Situation.month(self) -> Int { @news.month }

pub fn Situation.has_returned(self) -> Bool { @has_sailed and @port() == :kilwa }
