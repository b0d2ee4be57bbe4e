// The visitor at the meadow's fence, and their wish.
import icons { Icon }
import ../art/creature { Creature }
import ../art/food { Food }
import ../art/guest { Guest, Portrait }
import ../rules/game { gift_portions }
import ../rules/hints { hint, promise }
import ../rules/visitor { Visitor }
import ../rules/ways { shortest_way }
import ../state
import ./tiles { Tiles }

pub view Gate() {
  live guest = Guest.all[state.game.helped % Guest.all.size]

  <aside id="gate" class="gate" aria-label="Visitor" tabindex="-1">
    if state.game.visitor is some(visitor) {
      <Portrait guest={@guest} is_cheering={visitor.is_delighted} class="portrait" key={@guest}/>
      <div class="bubble" class.delighted={visitor.is_delighted} key={visitor.wish.form}>
        <Creature form={visitor.wish.form} class="wanted"/>
        if visitor.is_delighted {
          <Thanks guest={@guest} visitor={visitor}/>
        } else {
          <Request guest={@guest} visitor={visitor}/>
        }
      </div>
    } else {
      <p class="nobody">
        "No visitor just now. One will come when your pets can make something new."
      </p>
    }
  </aside>
}

// The keyboard and a screen reader go on from the visitor, however far the page had been scrolled.
pub fn show_gate() {
  Window.focus("gate")
  Window.scroll_to("gate")
}

view Thanks(guest: Guest, visitor: Visitor) {
  <div class="words">
    <h2 role="status">"You made " <Tiles form={visitor.wish.form}/> "!"</h2>
    <p>
      "{guest.title} is delighted, and has a gift for you."
      if not state.meadow.shelf.has(visitor.gift) { " It's a new food: {visitor.gift.effect}." }
    </p>
    <div class="buttons">
      <button class="toy go" on.click={state.play(:take_gift)}>
        <Food meal={visitor.gift} width="28"/>"Take {gift_portions} {visitor.gift.plural}"
      </button>
    </div>
  </div>
}

view Request(guest: Guest, visitor: Visitor) {
  // A hint gives away one step, so it's put away when a night passes or the pets change.
  live moment = (state.game.day, state.meadow.pets.map(pet => pet.id))
  var hinted_at: (Size, List<Int>)? = none

  // The player may have wandered since the wish was made, so this looks from where they are now.
  live way = shortest_way(state.meadow, visitor.wish.form)
  live shows_hint = state.game.helped == 0 or @hinted_at == @moment
  live earns = state.journal.would_earn(visitor.wish.form).map(sticker => Text(sticker.title))

  <div class="words">
    <h2>"{guest.title} would love to meet " <Tiles form={visitor.wish.form}/></h2>
    if not @earns.is_empty() {
      <p class="earns">
        <Icon name={icons.sticker}/>
        if @earns.size == 1 { "Earns a sticker: " } else { "Earns {@earns.size} stickers: " }
        <strong>{@earns.join(", ")}</strong>
      </p>
    }
    <p class="advice" aria-live="polite">
      match @way {
        none => {
          "I can't see a short way there any more. You could "
          if state.can_undo { "undo, or " }
          "ask for another wish."
          if state.meadow.pets.any(pet => pet.is_resting()) { " Getting a pet up might help." }
        }
        some(found) if @shows_hint => "{hint(state.meadow, found)}"
        some(found) => "{promise(found)}"
      }
    </p>
    <div class="buttons">
      <button
        class="toy slim"
        disabled={@way is none or @shows_hint}
        on.click={@hinted_at = @moment}
      >
        <Icon name={icons.lightbulb}/>"Hint"
      </button>
      <button class="toy slim" on.click={state.play(:ask_for_another)}>
        <Icon name={icons.shuffle}/>"Another wish"
      </button>
      <span class="gift" role="img" aria-label="Gift: {gift_portions} {visitor.gift.plural}">
        "Gift: {gift_portions} ×"<Food meal={visitor.gift} width="26"/>
      </span>
    </div>
  </div>
}
