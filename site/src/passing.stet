// Plays a year out month by month, as it looks from Kilwa.
import ./chart/ships { Traffic }
import ./rules/calendar
import ./rules/game { Game }
import ./rules/house as books { House }
import ./rules/voyage { Commission }

// A month lasts longer if there are ships to watch.
const quiet_month_ms = 420.0
const busy_month_ms = 1600.0

// The month that is on show. `began` is the April in which its year began.
data Watched { began: Int, house: House, traffic: Traffic }

var watched: Watched? = none

// How far through the month it is, from 0 to 1.
pub var progress = 0.0

pub live is_under_way = @watched is not none
pub live began = @watched?.began
pub live house = @watched?.house
pub live traffic = @watched?.traffic

// `start` is the game as it stood before these commissions were sent.
pub action watch(start: Game, sent: List<Commission>) {
  restart if running

  var game = copy start
  for commission in sent { game.send(commission) }
  for _ in 0..calendar.months_in_year {
    now = copy game.house
    game.pass_month()
    seen = Traffic.between(now, game.house)
    @watched = Watched { began: start.house.month(), house: now, traffic: seen }
    await spend(if seen.has_ships() { busy_month_ms } else { quiet_month_ms })
  }

  @watched = none
}

fn spend(milliseconds: F64) {
  @progress = 0.0
  var last_frame = await Window.next_frame()
  while @progress < 1.0 {
    now = await Window.next_frame()
    @progress = min(1.0, @progress + (now - last_frame) / milliseconds)
    last_frame = now
  }
}

pub fn skip() {
  watch.stop()
  @watched = none
}
