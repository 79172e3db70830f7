// The months of the game, and the monsoon that blows in each. Month 0 is April 1405, and the old
// letters that the game starts with were written in negative months.

pub const first_year = 1405
pub const months_in_year = 12
pub const months_in_season = 6

const month_names: List<Text> = [
  "April", "May", "June", "July", "August", "September",
  "October", "November", "December", "January", "February", "March",
]

// The kusi blows north from April to September, and the kaskazi blows home for the other half of
// the year.
pub type Wind = kusi | kaskazi

pub fn wind_in(month: Int) -> Wind {
  if month.floor_mod(months_in_year) < months_in_season { :kusi } else { :kaskazi }
}

// How long this month's wind has still to blow, counting this month.
pub fn months_of_wind_left(month: Int) -> Int {
  claim 1 <= result <= months_in_season

  months_in_season - month.floor_mod(months_in_season)
}

pub fn month_name(month: Int) -> Text { month_names[month.floor_mod(months_in_year)] }

// The year's number changes in January, three months before the trading year ends.
pub fn year_of(month: Int) -> Int { first_year + (month + 3).floor_div(months_in_year) }

pub fn date(month: Int) -> Text { "{month_name(month)} {year_of(month)}" }

expect date(0) == "April 1405" and date(8) == "December 1405" and date(9) == "January 1406"
expect date(-3) == "January 1405" and date(-4) == "December 1404"
expect wind_in(5) == :kusi and wind_in(6) == :kaskazi and wind_in(-1) == :kaskazi
expect months_of_wind_left(0) == 6 and months_of_wind_left(11) == 1
