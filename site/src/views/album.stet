// The sticker album. An empty space has a clue to what goes there, and a way to ask for it.
import ../art/creature { Creature }
import ../rules/form { Form }
import ../rules/stickers { Leaf, Sticker }
import ../state
import ./tiles { Tiles }

// `on.wish` is called once the visitor is wishing for a sticker that the player asked for.
pub view Album(on.wish) {
  <div class="album">
    <dl class="sheet tally">
      <div><dt>"Stickers"</dt><dd>"{state.stickers.size} of {Sticker.all.size}"</dd></div>
      <div><dt>"Creatures met"</dt><dd>"{state.journal.met.size.with_commas()} of 10,000"</dd></div>
      <div><dt>"Visitors helped"</dt><dd>{state.game.helped}</dd></div>
    </dl>
    if state.stickers.size == Sticker.all.size {
      <p class="sheet finished">"You've filled the whole album. Mr. Kaprekar would be proud!"</p>
    }
    for leaf in Leaf.all { <AlbumPage leaf={leaf} on.wish={on.wish()}/> }
  </div>
}

view AlbumPage(leaf: Leaf, on.wish) {
  live spaces = Sticker.all.filter(sticker => sticker.leaf == leaf)
  live filled = @spaces.count(sticker => state.stickers.has(sticker))

  <section class="sheet leaf leaf-{leaf.name}">
    <header>
      <h2>{leaf.title}</h2>
      <p>{leaf.blurb}</p>
      <strong>"{@filled} of {@spaces.size}"</strong>
    </header>
    <ul>
      for sticker in @spaces {
        <Space sticker={sticker} earner={state.journal.earner(sticker)} on.wish={on.wish()}/>
      }
    </ul>
  </section>
}

view Space(sticker: Sticker, earner: Form?, on.wish) {
  <li class.earned={earner is not none} id="sticker-{sticker.name}">
    if earner is some(form) {
      <div class="sticker digit-{form.body}"><Creature form={form}/><Tiles form={form}/></div>
    } else if sticker.only_form() is some(form) {
      <div class="gap"><Creature form={form} is_shadow={true}/></div>
    } else {
      <div class="gap" role="img" aria-label="Not found yet">"?"</div>
    }
    <h3>{sticker.title}</h3>
    <p>{sticker.clue}</p>
    <small>"{sticker.rarity()} in 10,000"</small>
    if earner is none {
      <button
        class="toy slim"
        aria-label="Ask a visitor for {sticker.title}"
        on.click={if state.play(:ask_for_sticker(sticker)) { on.wish() }}
      >
        "Ask a visitor"
      </button>
    }
  </li>
}
