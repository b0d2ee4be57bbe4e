// The map of life paths, and what the player knows about the stone that they've picked.
import extra/zoomable { Zoom, Zoomable }
import ../art/creature { Creature }
import ../rules/atlas
import ../rules/form { Form, asleep, contented }
import ../rules/pet { days_until_settled }
import ../rules/working { short_working }
import ../state
import ./hillside { Hillside, point_of }
import ./layouts { is_map_small }
import ./tiles { Tiles }

pub view PathMap() {
  live found = atlas.stones.filter(stone => state.journal.met.has(stone))

  // Until a stone is picked, it's the one that the chosen pet is on, or else the farthest found.
  var picked = state.chosen_pet.form
  live chosen = if @found.has(@picked) { some(@picked) } else { @found.last() }

  var zoom = if is_map_small() { centered_on(@chosen else contented, 2.0) } else { Zoom() }

  // The browser can't scroll a zoomed picture, so this moves the stone toward the frame's middle.
  fn bring_into_view(stone: Form) {
    @zoom = centered_on(stone, @zoom.scale)
    Window.scroll_into_view("stone-{stone}")
  }

  <div class="map">
    <div class="frame">
      <Zoomable label="The map of life paths" zoom={edit @zoom} most={4.0}>
        <Hillside
          chosen={@chosen else contented}
          on.choose={@picked = value}
          on.reach={bring_into_view(value)}
        />
      </Zoomable>
    </div>
    <section class="sheet">
      <h2>"{@found.size} of {atlas.stones.size} stones found"</h2>
      <p class="about">
        "A birthday can only land on one of these stones, and the paths all run downhill. The numbers at the side count the birthdays left until 6174."
      </p>
      if @chosen is some(stone) {
        <Notes stone={stone}/>
      } else {
        <p>"Go to the meadow and press Next day, to start your first paths."</p>
      }
    </section>
  </div>
}

fn centered_on(stone: Form, scale: F64) -> Zoom {
  (x, y) = point_of(stone)
  edge = 0.5 / scale
  Zoom(scale: scale, x: x.clamp(edge, 1.0 - edge), y: y.clamp(edge, 1.0 - edge))
}

view Notes(stone: Form) {
  live arrivals = atlas.arrivals(state.journal, stone)

  <div class="chosen">
    <Creature form={stone} class="lively"/>
    <div><Tiles form={stone} class="number"/><p>{whereabouts(stone)}</p></div>
  </div>
  <h3>"The path from here"</h3>
  <ul class="onward">
    if state.journal.birthdays.has(stone) {
      <Birthday form={stone} shown={stone.after_birthday()}/>
    } else {
      <li>"No pet has had a birthday here yet."</li>
    }
  </ul>
  <h3>"Paths that lead here"</h3>
  <ul class="arrivals">
    for form in @arrivals key form { <Birthday form={form} shown={form}/> }
    if @arrivals.is_empty() { <li>"No pet has come here by a birthday yet."</li> }
  </ul>
}

// One birthday's sum, beside the creature at the other end of its path.
view Birthday(form: Form, shown: Form) {
  <li>
    <Creature form={shown}/>
    <div>
      <Tiles form={shown}/>
      for line in short_working(form, :cake) { <p class="sum">{line}</p> }
    </div>
  </li>
}

fn whereabouts(stone: Form) -> Text {
  if stone == contented { return "Home at last" }
  if stone == asleep { return "Asleep on a cloud, far from {contented}" }
  "{days_until_settled(stone).size.with_noun("birthday", "birthdays")} from {contented}"
}
