import ../rules/game { Chronicle, Move, replay }

fn words_of(house: House) -> List<Text> {
  items(house, 0).filter_map(item => if item.event is :word(text) { some(text) } else { none })
}

test "the log says that Aden's cheap porcelain is gone, though a new coinage follows at once" {
  words = words_of(replay(Chronicle { seed: 1402, moves: [Move.sail([])] }).house)
  expect words.filter(text => text.starts_with("From Aden")) == [
    "From Aden: The treasure fleet’s porcelain has all been sold.",
    "From Aden: A new coin is being struck, and the mint is hungry for gold.",
  ]
}
