// The strip of buttons at the foot of the meadow.
import icons { Icon }
import ../state
import ./nursery { Nursery }

pub view Toolbar() {
  var is_breeding = false

  <footer>
    <button class="toy" disabled={not state.can_undo} on.click={state.undo_move()}>
      <Icon name={icons.undo_2}/>"Undo"
    </button>
    <button class="toy" on.click={@is_breeding = true}>
      <Icon name={icons.heart}/>"Make a baby"
    </button>
    <button class="toy" on.click={state.add_pet(:hatch_egg)}>
      <Icon name={icons.egg}/>"Hatch an egg"
    </button>
    <button class="toy go next-day" on.click={state.play(:next_day)}>
      "Next day"<Icon name={icons.sunrise}/>
    </button>
  </footer>
  if @is_breeding { <Nursery on.close={@is_breeding = false}/> }
}
