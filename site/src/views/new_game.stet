// Starting over, which always asks first.
import icons { Icon }
import widgets/dialog
import ../screen
import ../state

pub view NewGame() {
  var is_asking = false

  <button
    class="ghost icon tool"
    aria-label="Start again"
    data-tip="Start again"
    on.click={@is_asking = true}
  >
    <Icon name={icons.rotate_ccw}/>
  </button>
  if @is_asking { <StartAgain on.close={@is_asking = false}/> }
}

pub view PlayAgain() {
  var is_asking = false

  <button class="primary" on.click={@is_asking = true}>"Play again"</button>
  if @is_asking { <StartAgain on.close={@is_asking = false}/> }
}

view StartAgain(on.close) {
  fn start(has_same_winds: Bool) {
    state.start_again(has_same_winds)
    screen.begin_game()
    on.close()
  }

  <dialog.Dialog aria-label="Start again" on.close={on.close()}>
    <div class="stack">
      <h2 tabindex="-1" autofocus>"Start again?"</h2>
      <p>"Your house, its letters and its journals will be lost."</p>
      <div class="row">
        <button on.click={on.close()}>"Keep playing"</button>
        <button on.click={start(true)}>"Replay the same years"</button>
        <button class="primary" on.click={start(false)}>"Start with new winds"</button>
      </div>
    </div>
  </dialog.Dialog>
}
