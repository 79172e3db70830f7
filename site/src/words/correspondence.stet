// The letters that friends of the house write from each port.
import ../rules/calendar
import ../rules/goods { Happening }
import ../rules/news { Report }
import ../rules/ports { Port }
import ./phrases

pub table correspondent(port: Port) -> Str {
  :kilwa     => "Your clerk"
  :mogadishu => "Sheikh Abdi the broker"
  :aden      => "Madmun ben Hasan"
  :hormuz    => "Khwaja Jalal"
  :cambay    => "Virji the cloth merchant"
  :calicut   => "Koya of the pepper quay"
  :malacca   => "The harbor master’s scribe"
}

table greeting(port: Port) -> Str {
  :kilwa     => "I have been round the market."
  :mogadishu => "Peace be upon you, neighbor."
  :aden      => "May God prolong your life and crush your enviers."
  :hormuz    => "The heat is cruel, but we are well."
  :cambay    => "Greetings to the child of my old friend."
  :calicut   => "I write in haste, for the ship is leaving."
  :malacca   => "I do not know if this will ever reach you."
}

pub table gossip(happening: Happening) -> Str {
  :cotton_harvest => "The cotton came in heavy, and the weavers will take any price."
  :pilgrims       => "The town is full of pilgrims, and all of them want new cloth."
  :gold_caravan   => "So much gold has come in that the changers turn it away."
  :new_coinage    => "A new coin is being struck, and the mint is hungry for gold."
  :treasure_fleet => "The treasure fleet of China has called, and porcelain is stacked in the streets."
  :royal_wedding  => "There is to be a royal wedding, and the court wants porcelain."
  :pirates        => "Pirates lie off the harbor, and take a quarter from all who land."
}

pub table all_clear(happening: Happening) -> Str {
  :cotton_harvest => "The glut of cloth is over."
  :pilgrims       => "The pilgrims have gone."
  :gold_caravan   => "The glut of gold is over."
  :new_coinage    => "The mint has all the gold that it wants."
  :treasure_fleet => "The treasure fleet’s porcelain has all been sold."
  :royal_wedding  => "The wedding is over."
  :pirates        => "The pirates have been driven off."
}

// A sighting is worth a mention for a year.
pub fn letter_text(report: Report) -> Text {
  prices = report.scene.prices
  var sentences: List<Text> = [
    greeting(report.port),
    "Cloth is {prices.cloth} here, gold {prices.gold} and porcelain {prices.porcelain}.",
  ]

  if report.scene.happening is some(happening) { sentences.push(gossip(happening)) }
  seen = report.scene.sightings
    .filter(it => report.port != :kilwa and report.month - it.month < calendar.months_in_year)
    .map(it => "{it.captain.label} in {calendar.month_name(it.month)}")

  if not seen.is_empty() { sentences.push("I saw {phrases.listed(seen)}.") }
  sentences.join(" ")
}

test "a letter gives the prices, the gossip and the ships that were seen lately" {
  scene = news.Scene {
    prices: goods.PerGood { cloth: 31, gold: 88, porcelain: 97 },
    happening: :pirates,
    sightings: [
      news.Sighting { captain: :baraka, month: 2 },
      news.Sighting { captain: :kanji, month: 15 },
    ],
  }

  expect letter_text(Report { port: :hormuz, month: 18, scene })
    == "The heat is cruel, but we are well. "
      + "Cloth is 31 here, gold 88 and porcelain 97. "
      + "Pirates lie off the harbor, and take a quarter from all who land. I saw Kanji in July."
}
