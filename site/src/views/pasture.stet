// The meadow's scene, with the pets in it and the button that moves time on.
import icons { Icon }
import ../art/creature { Creature }
import ../art/food { Food }
import ../art/hammock { Hammock }
import ../art/scenery { Scenery }
import ../rules/pet { Pet }
import ../rules/working { short_working }
import ../state
import ./care { show_dinners }
import ./gate { Gate }
import ./nursery { Nursery }
import ./tiles { Tiles }

pub view Pasture() {
  <section class="pasture" aria-label="The meadow">
    <div class="field">
      <div class="sky">
        <Scenery class="scenery"/>
        <Gate/>
        <p class="sun" role="status">
          <span key={state.game.day}>"Day " <b>{state.game.day}</b></span>
        </p>
      </div>
      <FreeHammocks count={state.meadow.free_hammocks()}/>
      if state.game.day == 1 {
        <p class="welcome">
          "Each pet is made of four digits: its head, body, legs and tail. Every night it does a sum, and wakes up as the answer!"
        </p>
      }
      <ul class="pets" class.few={state.meadow.pets.size <= 3}>
        for pet in state.meadow.pets key pet.id { <li><Grazer pet={pet}/></li> }
      </ul>
    </div>
    <Toolbar/>
    if state.game.day > 1 { <div class="night" key={state.game.day}></div> }
  </section>
}

view FreeHammocks(count: Size) {
  <p class="free-hammocks" role="status">
    for _ in 0..count { <Hammock width="38"/> }
    if count == 0 { "No hammocks free" } else { "{count.with_noun("hammock", "hammocks")} free" }
  </p>
}

view Toolbar() {
  var is_breeding = false

  <footer>
    <button class="toy" disabled={not state.can_undo} on.click={state.undo_move()}>
      <Icon name={icons.undo_2}/>"Undo"
    </button>
    <button class="toy" on.click={@is_breeding = true}>
      <Icon name={icons.heart}/>"Make a baby"
    </button>
    <button class="toy" on.click={state.add_pet(:hatch_egg)}>
      <Icon name={icons.egg}/>"Hatch an egg"
    </button>
    <button class="toy go next-day" on.click={state.play(:next_day)}>
      "Next day"<Icon name={icons.sunrise}/>
    </button>
  </footer>
  if @is_breeding { <Nursery on.close={@is_breeding = false}/> }
}

view Grazer(pet: Pet) {
  <button
    class="plain pet"
    aria-label="{pet.name}, {pet.form}"
    aria-description={if pet.is_resting() { some("Resting in a hammock") } else { none }}
    aria-pressed={pet.id == state.chosen_pet.id}
    on.click={
      state.choose_pet(pet.id)
      show_dinners()
    }
  >
    <span class="spot" class.resting={pet.is_resting()}>
      if pet.is_resting() { <Hammock class="bed"/> }
      <Creature form={pet.form} class="picture lively"/>
      if pet.dinner is some(meal) { <span class="bowl" key={meal}><Food meal={meal}/></span> }
    </span>
    <span class="tag"><strong>{pet.name}</strong><Tiles form={pet.form}/></span>
  </button>
  <p class="last-night" key={pet.age()}>
    for line in last_change(pet) { <span>{line}</span> }
  </p>
}

// How a pet came to have its form.
fn last_change(pet: Pet) -> List<Text> {
  if pet.past.last() is some(day) {
    meal = day.meal else return ["Rested, and stayed {day.form}"]
    return short_working(day.form, meal)
  }

  match pet.origin {
    :hatched(_) => ["Just hatched"]
    :born(first, second, _) => ["Baby of {first.form} and {second.form}"]
  }
}
