// The tab on which stakes are set and letters are written.
import ../screen
import ../state
import ./fleet { Capital, Fleet, Offer, StakeField, Terms }
import ./letter_editor { LetterEditor }
import ./rehearsal { Rehearsal }
import ./sealed_letter { SealedLetter }
import ./trials { Trials }

pub view Orders() {
  live captain = screen.captain

  <Fleet/>
  if state.is_planning { <Capital/> }
  <Terms captain={@captain}/>
  if not state.house.fleet.has(@captain) {
    <Offer captain={@captain}/>
  } else if state.house.venture_of(@captain) is some(venture) {
    <SealedLetter venture={venture}/>
  } else if not state.is_planning {
    <p class="hint">"{@captain.label} is home, and no ship sails from Kilwa now."</p>
  } else {
    <StakeField key={@captain} captain={@captain}/>
    <div class="drafting">
      <LetterEditor key={@captain} captain={@captain}/>
      <Rehearsal captain={@captain}/>
    </div>
    if state.commissions.first_where(it => it.captain == @captain) is some(commission) {
      <Trials commission={commission}/>
    }
  }
}
