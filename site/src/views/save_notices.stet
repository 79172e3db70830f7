// What the player is told when the save can't be read, or the game can't be saved.
import ../saving
import ../state

pub view UnreadableSave() {
  if saving.status is :unreadable | :unreadable_and_unsaved { <UnreadableNotice/> }
}

view UnreadableNotice() {
  // Another tab can write such a save while this one is scrolled far down.
  task come_into_view { Window.scroll_into_view("unreadable-save") }

  <p id="unreadable-save" class="alert warning" role="alert">
    "Your saved game couldn’t be read, so this is a new one. The browser will keep a copy of the old save."
  </p>
}

// Stet's own notice stays away once it has been dismissed, however many years go unsaved, so this
// one comes back with each move.
pub view Unsaved() {
  if saving.status is :unsaved | :unreadable_and_unsaved { <UnsavedNotice key={state.moves_made}/> }
}

view UnsavedNotice() {
  var is_dismissed = false

  if @is_dismissed { return }
  <div>
    <div role="alert">
      <span>
        "Your changes couldn't be saved on this device. "
        <small>
          "It may be full, or another tab may have saved. A reload goes back to the last save."
        </small>
      </span>
      <button type="button" on.click={@is_dismissed = true}>"Dismiss"</button>
    </div>
  </div>
}
