// Which part of the game the player is looking at. None of this is saved.
import ./rules/captains { Captain }

pub table Tab | label: Str {
  harbor      | "Harbor"
  orders      | "Orders"
  letters     | "Letters"
}

pub var tab = Tab.harbor
pub var captain = Captain.baraka

pub fn show(chosen: Tab) { @tab = chosen }

pub fn show_captain(chosen: Captain) { (@tab, @captain) = (:orders, chosen) }
