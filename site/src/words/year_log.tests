import ../helpers/games { old_seed }
import ../rules/game { Chronicle, Move, replay }
import ../rules/goods { Happening }
import ../rules/ports { Port }

fn words_of(house: House) -> List<Text> {
  items(house, 0).filter_map(item => if item.event is :word(text) { some(text) } else { none })
}

test "the log says that Aden's cheap porcelain is gone, though a new coinage follows at once" {
  words = words_of(replay(Chronicle { seed: old_seed, moves: [Move.sail([])] }).house)
  expect words.filter(text => text.starts_with("From Aden")) == [
    "From Aden: The treasure fleet’s porcelain has all been sold.",
    "From Aden: A new coin is being struck, and the mint is hungry for gold.",
  ]
}

test "a player who follows the log knows just what's going on in each port" (
  seed: u16,
  port: Port,
) {
  house = replay(Chronicle { seed, moves: List.filled(4, Move.sail([])) }).house
  source = if port == :kilwa { "In town" } else { "From {port.label}" }
  for happening in Happening.all {
    var is_believed = house.letter_book[Int(port)].report.scene.happening == happening
    for text in words_of(house) {
      if text == "{source}: {correspondence.gossip(happening)}" { is_believed = true }
      if text == "{source}: {correspondence.all_clear(happening)}" { is_believed = false }
    }

    expect is_believed == (house.news.of(port).scene.happening == happening)
  }
}
