// What the house made on a voyage, with its sign, and in red if it's a loss.
import ../words/phrases

pub view Gain(coins: Int) {
  <span class="gain" class.loss={coins < 0}>{phrases.signed(coins)}</span>
}
