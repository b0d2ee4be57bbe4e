// The meadow's scene, from the sky down to the buttons.
import ../art/hammock { Hammock }
import ../state
import ./herd { Herd }
import ./sky { Sky }
import ./toolbar { Toolbar }

pub view Pasture() {
  <section class="pasture" aria-label="The meadow">
    <div class="field">
      <Sky/>
      <FreeHammocks count={state.meadow.free_hammocks()}/>
      if state.game.day == 1 {
        <p class="welcome">
          "Each pet is made of four digits: its head, body, legs and tail. Every night it does a sum, and wakes up as the answer!"
        </p>
      }
      <Herd/>
    </div>
    <Toolbar/>
    if state.game.day > 1 { <div class="night" key={state.game.day}></div> }
  </section>
}

view FreeHammocks(count: Size) {
  <p class="free-hammocks" role="status">
    for _ in 0..count { <Hammock width="38"/> }
    if count == 0 { "No hammocks free" } else { "{count.with_noun("hammock", "hammocks")} free" }
  </p>
}
