// Says that the game isn't saved. Stet's own notice stays away once it has been dismissed, however
// many years go unsaved, so this one comes back with each move.
import ../state

pub view Unsaved() {
  if state.has_save_failed { <Notice key={state.moves_made}/> }
}

view Notice() {
  var is_dismissed = false

  if @is_dismissed { return }
  <div>
    <div role="alert">
      <span>
        "Your changes couldn't be saved on this device. "
        <small>
          "It may be full, or another tab may have saved. A reload goes back to the last save."
        </small>
      </span>
      <button type="button" on.click={@is_dismissed = true}>"Dismiss"</button>
    </div>
  </div>
}
