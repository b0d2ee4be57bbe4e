// Choosing two parents, and then one of the babies that they can have.
import ../art/creature { Creature }
import ../rules/breeding { Share, baby_of, different_shares }
import ../rules/pet { Pet }
import ../rules/refusal { Refusal }
import ../state
import ./popup { Popup }
import ./tiles { Tiles }

pub view Nursery(on.close) {
  var picked: List<Int> = [state.chosen_pet.id]

  // Another tab may say goodbye to a pet that was picked.
  live parents = state.meadow.pets.filter(pet => @picked.has(pet.id))

  // Picking a third pet lets go of the one that was picked first.
  fn toggle(id: Int) {
    if @picked.has(id) { return @picked.retain(other => other != id) }
    @picked.retain(other => state.meadow.pet(other) is not none)
    @picked.push(id)
    if @picked.size > 2 { _ = @picked.remove(0) }
  }

  <Popup title="Make a baby" on.close={on.close()}>
    <h3>"Pick two parents"</h3>
    <div class="cards parents">
      for pet in state.meadow.pets key pet.id {
        <button
          class="plain"
          aria-label="Parent {pet.name}"
          aria-pressed={@picked.has(pet.id)}
          on.click={toggle(pet.id)}
        >
          <Creature form={pet.form}/>
          <strong>{pet.name}</strong>
          <Tiles form={pet.form}/>
        </button>
      }
    </div>
    <header>
      <h3>"Then pick their baby"</h3>
      if state.game.visitor is some(visitor) and not visitor.is_delighted {
        <p class="reminder">"The visitor's wish is " <Tiles form={visitor.wish.form}/></p>
      }
    </header>
    <div class="cradle">
      if not state.meadow.has_room() {
        <p>{Refusal.full.message}</p>
      } else if @parents is [first, second] {
        <Babies first={first} second={second} on.birth={on.close()}/>
      } else if state.meadow.pets.size == 1 {
        <p>"A baby needs two parents. Hatch an egg to find another."</p>
      } else {
        <p>"A baby gets two digits from each parent, and each digit stays in its place."</p>
      }
    </div>
  </Popup>
}

view Babies(first: Pet, second: Pet, on.birth) {
  fn give_birth(share: Share) {
    if state.add_pet(:breed(first.id, second.id, share)) { on.birth() }
  }

  <div class="cards babies">
    for share in different_shares(first.form, second.form) {
      baby = baby_of(first.form, second.form, share)
      <button class="plain" aria-label="Baby {baby}" on.click={give_birth(share)}>
        <Creature form={baby}/>
        <Tiles form={baby}/>
        <small>{share.explained(first.name, second.name)}</small>
      </button>
    }
  </div>
  if first.form == second.form {
    <p>
      "These parents are alike, so their baby is too. Feed one of them something different first!"
    </p>
  }
}
