// The pets on the grass, each with its number and last night's sum.
import ../art/creature { Creature }
import ../art/food { Food }
import ../art/hammock { Hammock }
import ../rules/pet { Pet }
import ../rules/working { short_working }
import ../state
import ./care { show_dinners }
import ./tiles { Tiles }

pub view Herd() {
  <ul class="pets" class.few={state.meadow.pets.size <= 3}>
    for pet in state.meadow.pets key pet.id { <li><Grazer pet={pet}/></li> }
  </ul>
}

view Grazer(pet: Pet) {
  <button
    class="plain pet"
    aria-label="{pet.name}, {pet.form}"
    aria-description={if pet.is_resting() { some("Resting in a hammock") } else { none }}
    aria-pressed={pet.id == state.chosen_pet.id}
    on.click={
      state.choose_pet(pet.id)
      show_dinners()
    }
  >
    <span class="spot" class.resting={pet.is_resting()}>
      if pet.is_resting() { <Hammock class="bed"/> }
      <Creature form={pet.form} class="picture lively"/>
      if pet.dinner is some(meal) { <span class="bowl" key={meal}><Food meal={meal}/></span> }
    </span>
    <span class="tag"><strong>{pet.name}</strong><Tiles form={pet.form}/></span>
  </button>
  <p class="last-night" key={pet.age()}>
    for line in last_change(pet) { <span>{line}</span> }
  </p>
}

// How a pet came to have its form.
fn last_change(pet: Pet) -> List<Text> {
  if pet.past.last() is some(day) {
    meal = day.meal else return ["Rested, and stayed {day.form}"]
    return short_working(day.form, meal)
  }

  match pet.origin {
    :hatched(_) => ["Just hatched"]
    :born(first, second, _) => ["Baby of {first.form} and {second.form}"]
  }
}
