// The tab on which stakes are set and letters are written.
import ../screen
import ../state
import ./fleet { Capital, Fleet, Offer, StakeField, Terms }
import ./letter_editor { LetterEditor }

pub view Orders() {
  live captain = screen.captain

  <Fleet/>
  <Capital/>
  <Terms captain={@captain}/>
  if not state.house.fleet.has(@captain) {
    <Offer captain={@captain}/>
  } else {
    <StakeField key={@captain} captain={@captain}/>
    <LetterEditor key={(@captain, state.edition)} captain={@captain}/>
  }
}
