// Everything that has happened to one pet.
import ../rules/pet { Origin, Pet }
import ./popup { Popup }
import ./story { Story }

pub view LifeStory(pet: Pet, on.close) {
  <Popup title="{pet.name}'s life story" on.close={on.close()}>
    <Story
      first={pet.origin.first_form()}
      first_title={if pet.origin is :hatched(_) { "Hatched" } else { "Born" }}
      first_detail={beginning(pet.origin)}
      days={pet.past}
    />
    if pet.past.is_empty() {
      <p>"That's all so far. Press Next day to see what happens."</p>
    }
  </Popup>
}

fn beginning(origin: Origin) -> Text {
  match origin {
    :hatched(_) => "From a wild egg"
    :born(first, second, share) =>
      share.explained("{first.name} ({first.form})", "{second.name} ({second.form})")
  }
}
