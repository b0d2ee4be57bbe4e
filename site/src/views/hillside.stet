// The picture of the map: a hill with a terrace for each row of stones, and 6174 at its foot.
import ../art/creature { Creature }
import ../rules/atlas
import ../rules/form { Form, asleep }
import ../state

const width = 1120
const height = 930
const terrace_height = 124

// The terraces' numbers are in this margin.
const margin = 64

// `on.reach` gets the stone that the keyboard has come to.
pub view Hillside(chosen: Form, on.choose: Form, on.reach: Form) {
  live walked =
    atlas.stones.filter(stone => state.journal.birthdays.has(stone) and not stone.is_settled())
  live lit_path = atlas.known_path_from(state.journal, chosen)

  <div class="hillside">
    <svg viewBox="0 0 {width} {height}" aria-hidden="true">
      for distance in reverse 0..atlas.rows.size { <Terrace distance={distance}/> }
      <ellipse class="pond" cx={place_of(atlas.rows[0][0]).0} cy={row_y(0) + 22} rx="170" ry="42"/>
      <path
        class="cloud"
        transform="translate({place_of(asleep).0} {row_y(0) + 46})"
        d="M-62 0a18 18 0 0 1 0-36a30 30 0 0 1 56-12a26 26 0 0 1 50 8a21 21 0 1 1 16 40z"
      />
      for stone in @walked key stone {
        <path
          class="trail"
          class.lit={@lit_path.has(stone)}
          id="trail-{stone}"
          d={trail_from(stone)}
        />
      }
    </svg>
    for stone in atlas.stones key stone {
      (x, y) = place_of(stone)
      <div class="place" style.left="{percent(x, width)}%" style.top="{percent(y, height)}%">
        if state.journal.met.has(stone) {
          <Stone
            form={stone}
            is_chosen={stone == chosen}
            on.choose={on.choose(stone)}
            on.reach={on.reach(stone)}
          />
        } else {
          <span class="unknown" aria-hidden="true">"?"</span>
        }
      </div>
    }
  </div>
}

view Terrace(distance: Int) {
  live top = row_y(distance) - 52

  <path
    fill="hsl({96 + distance * 7} {58 - distance * 3}% {74 + distance * 2}%)"
    d="M0 {@top}q140-18 280 0t280 0t280 0t280 0V{height}H0z"
  />
  <text x="30" y={row_y(distance) + 14}>{distance}</text>
}

view Stone(form: Form, is_chosen: Bool, on.choose, on.reach) {
  live here = state.meadow.pets.filter(pet => pet.form == form)

  <button
    id="stone-{form}"
    class="plain stone"
    class.settled={form.is_settled()}
    aria-label="Stone {form}"
    aria-pressed={is_chosen}
    on.click={on.choose()}
    on.focus={if has_keyboard_focus() { on.reach() }}
  >
    <Creature form={form}/>
    <b>"{form}"</b>
  </button>
  if @here.first() is some(pet) {
    <span class="flag">
      if @here.size == 1 { "{pet.name}" } else { "{@here.size} pets" }
    </span>
  }
}

// A pointer gives a stone the focus too, as a click or a drag begins.
fn has_keyboard_focus() -> Bool { not Window.find(".stone:focus-visible", "id").is_empty() }

// Where a stone is, from 0 to 1 across the picture and down it.
pub fn point_of(stone: Form) -> (F64, F64) {
  (x, y) = place_of(stone)
  (F64(x) / F64(width), F64(y) / F64(height))
}

fn row_y(distance: Int) -> Int {
  if distance == 0 { height - 84 } else { height - 104 - distance * terrace_height }
}

fn place_of(stone: Form) -> (Int, Int) {
  for distance, row in atlas.rows {
    position = row.find(stone) else continue

    // A short row keeps to the middle, so that its paths don't have far to go sideways.
    gap = min((width - margin) / row.size, 230)
    return ((width + margin) / 2 + gap * (2 * position + 1 - row.size) / 2, row_y(distance))
  }

  // That leaves 0000, which floats by itself.
  (190, row_y(0))
}

fn trail_from(stone: Form) -> Text {
  (from_x, from_y) = place_of(stone)
  (to_x, to_y) = place_of(stone.after_birthday())
  "M{from_x} {from_y + 30}C{from_x} {from_y + 74} {to_x} {to_y - 74} {to_x} {to_y - 30}"
}

fn percent(part: Int, whole: Int) -> F64 { 100.0 * F64(part) / F64(whole) }
