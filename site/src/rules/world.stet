// What an ocean runs on: its real fortune, or for a rehearsal, only what's known in Kilwa.
import ./fortune { Fortune, Weather }
import ./news { News, Scene }
import ./ports { Port }

// In a remembered world, every port stays just as it was last reported, and the weather is fair.
pub type World = real(Fortune) | remembered(News)

pub fn World.scene(self, port: Port, month: Int) -> Scene {
  match self {
    :real(fortune) => fortune.scene(port, month)
    :remembered(known) => known.of(port).scene
  }
}

pub fn World.weather(self, port: Port, month: Int) -> Weather {
  if self is :real(fortune) { fortune.weather(port, month) } else { :fair }
}

pub fn World.has_sailing(self, from: Port, to: Port, month: Int) -> Bool {
  self is :real(fortune) and fortune.has_sailing(from, to, month)
}

// What a captain who carries `aboard` hears in a port that knows `ashore`. A remembered port only
// shows itself, since any word that it had of the others would be Kilwa's letters with new dates.
pub fn World.news_heard(self, ashore: News, aboard: News) -> News {
  proved require aboard.place == ashore.place and aboard.month == ashore.month
  claim result.place == ashore.place and result.month == ashore.month
  claim if self is :real(_) { result == ashore }

  if self is :real(_) { return ashore }
  var heard = copy aboard
  heard.witness(ashore.of(ashore.place).scene)
  heard
}
