// The panel for looking after the chosen pet.
import icons { Icon }
import widgets/dialog
import ../art/creature { Creature }
import ../art/food { Food }
import ../art/hammock { Hammock }
import ../rules/form { contented }
import ../rules/meal { Meal, after_night }
import ../rules/pet { Pet }
import ../state
import ./blackboard { Blackboard }
import ./layouts { is_stacked }
import ./life { LifeStory }
import ./tiles { Tiles }

pub view Care(pet: Pet) {
  <section class="sheet care" aria-label="Looking after {pet.name}">
    <header>
      <hgroup>
        <h2>{pet.name}</h2>
        <p>{mood(pet)}</p>
      </hgroup>
      <Tiles form={pet.form} class="number"/>
    </header>
    <div id="dinners">
      <div class="menu" role="group" aria-label="Dinner for {pet.name}">
        for meal in Meal.all {
          if meal == :cake or state.meadow.shelf.has(meal) {
            <Dish pet={pet} meal={meal}/>
          } else {
            <div class="mystery"><Icon name={icons.gift}/>"A visitor will bring it"</div>
          }
        }
      </div>
      <div class="tonight">
        <h3>"Tonight: " <span>{pet.dinner?.effect else "a rest"}</span></h3>
        <RestButton pet={pet}/>
      </div>
    </div>
    <Blackboard form={pet.form} meal={pet.dinner}><Tomorrow pet={pet}/></Blackboard>
    if state.game.harvest is some(food) {
      <p class="harvest">
        <Food meal={food} width="22"/>"The garden grew a {food.title} last night."
      </p>
    }
    <Keepsakes pet={pet}/>
  </section>
}

// When this panel is below the meadow, it may be out of sight.
pub fn show_dinners() {
  if is_stacked() { Window.scroll_into_view("dinners") }
}

// It can be pressed even when both hammocks are taken, so that the player is told why not.
view RestButton(pet: Pet) {
  <button
    class="toy slim"
    on.click={state.play(if pet.is_resting() { :get_up(pet.id) } else { :rest(pet.id) })}
  >
    <Hammock width="34"/>
    if pet.is_resting() { "Get up" } else { "Rest" }
  </button>
}

view Keepsakes(pet: Pet) {
  var is_reading = false

  <footer>
    <button class="toy" on.click={@is_reading = true}>
      <Icon name={icons.scroll_text}/>"Life story"
    </button>
    <button
      class="toy"
      disabled={state.meadow.pets.size == 1}
      on.click={await say_goodbye(pet.id, pet.name)}
    >
      <Icon name={icons.hand}/>"Say goodbye"
    </button>
  </footer>
  if @is_reading { <LifeStory pet={pet} on.close={@is_reading = false}/> }
}

fn say_goodbye(id: Int, name: Text) {
  seen = copy state.game
  detail = "{name} will go off to explore, which makes room for someone new. You keep your stickers and your map."
  if await dialog.confirm(
    "Say goodbye to {name}?",
    detail: detail,
    accept: "Wave goodbye",
    decline: "Stay here",
  ) {
    state.play_on(seen, :say_goodbye(id))
  }
}

view Dish(pet: Pet, meal: Meal) {
  live left = state.meadow.on_shelf(meal)
  live is_served = pet.dinner == meal

  <button
    class="plain dish"
    aria-label={meal.title}
    aria-description={if meal == :cake { meal.effect } else { "{meal.effect}, {@left} left" }}
    aria-pressed={@is_served}
    disabled={pet.is_resting() or (meal != :cake and @left == 0 and not @is_served)}
    on.click={state.play(:serve(pet.id, meal))}
  >
    <Food meal={meal} width="34"/>
    <span><strong>{meal.title}</strong><small>{meal.effect}</small></span>
    if meal != :cake { <span class="left">{@left}</span> }
  </button>
}

view Tomorrow(pet: Pet) {
  live form = after_night(pet.form, pet.dinner)
  live is_new = not state.journal.met.has(@form)

  <figure class="tomorrow">
    <figcaption>
      if @is_new { "Someone new!" } else { "Tomorrow" }
    </figcaption>
    <Creature form={@form} is_shadow={@is_new}/>
    <Tiles form={@form}/>
  </figure>
}

fn mood(pet: Pet) -> Text {
  age = if pet.age() == 0 { "New today" } else { "{pet.age().with_noun("day", "days")} old" }
  if pet.form == contented { return "{age}, and contented" }
  if pet.form.is_settled() { "{age}, and fast asleep" } else { age }
}
