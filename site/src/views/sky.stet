// The top of the meadow, with the visitor and the sun that counts the days.
import ../art/scenery { Scenery }
import ../state
import ./gate { Gate }

pub view Sky() {
  <div class="sky">
    <Scenery class="scenery"/>
    <Gate/>
    <p class="sun" role="status">
      <span key={state.game.day}>"Day " <b>{state.game.day}</b></span>
    </p>
  </div>
}
