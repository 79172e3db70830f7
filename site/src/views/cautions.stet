// The clerk's warnings about a rehearsal, as they're shown under Orders and before sealing.
import ../rules/voyage { Voyage }
import ../words/warnings { warnings }

pub view Cautions(voyage: Voyage) {
  for warning in warnings(voyage) { <p class="caution">{warning}</p> }
}
