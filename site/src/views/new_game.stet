// Starting over, which always asks first unless the game has ended.
import icons { Icon }
import widgets/dialog
import ../screen
import ../state

pub view NewGame() {
  var is_asking = false

  <button
    class="ghost icon tool"
    aria-label="Start again"
    data-tip="Start again"
    on.click={@is_asking = true}
  >
    <Icon name={icons.rotate_ccw}/>
  </button>
  if @is_asking {
    <dialog.Dialog aria-label="Start again" on.close={@is_asking = false}>
      <div class="stack">
        <h2>"Start again?"</h2>
        <p>"Your house, its letters and its journals will be lost."</p>
        <NewGameButtons on.start={@is_asking = false}>
          <button autofocus on.click={@is_asking = false}>"Keep playing"</button>
        </NewGameButtons>
      </div>
    </dialog.Dialog>
  }
}

pub view NewGameButtons(on.start, children: view() = view() {}) {
  fn start(has_same_winds: Bool) {
    state.start_again(has_same_winds)
    screen.begin_game()
    on.start()
  }

  <div class="row">
    children()
    <button on.click={start(true)}>"Replay the same years"</button>
    <button class="primary" on.click={start(false)}>"Start with new winds"</button>
  </div>
}
