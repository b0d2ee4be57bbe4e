// The Four-Digit Menagerie: the page's frame, and the tabs between its screens.
import icons { Icon }
import widgets/dialog
import widgets/tabs
import widgets/toasts
import ./art/creature { Creature }
import ./rules/form { contented }
import ./state
import ./views/album { Album }
import ./views/care { Care }
import ./views/gate { show_gate }
import ./views/guide { Guide }
import ./views/help { Help }
import ./views/map { PathMap }
import ./views/pasture { Pasture }

table Screen | title: Str {
  meadow     | "Meadow"
  album      | "Album"
  map        | "Map"
  guide      | "Guide"
}

// No handler on any screen sends a pet away, or clears the game, unless the player has said yes.
claim before state.play_on(_, move) { move is not :say_goodbye(_) or dialog.confirm returned true }
claim before state.start_again() { dialog.confirm returned true }

// Only these notices make way for newer ones. Any other would pile up over the game.
claim before toasts.show(_, kind, duration) { kind is :info | :success and duration > 0s }

var screen = Screen.meadow
var is_helping = false

fn show_wish() {
  @screen = :meadow
  show_gate()
}

view Page() {
  <div class="app">
    <header>
      <h1>
        <Creature form={contented} class="mascot" aria-hidden="true"/>"The Four-Digit Menagerie"
      </h1>
      <tabs.Tabs
        id="screens"
        aria-label="Screens"
        items={Screen.all}
        selected={@screen}
        on.select={@screen = value}
      >
        view label(tab) { <Icon name={icon_for(tab)}/> {tab.title} }
      </tabs.Tabs>
      <button class="toy help" aria-label="How to play" on.click={@is_helping = true}>"?"</button>
    </header>
    <main>
      if state.is_save_unreadable {
        <p class="sheet unreadable" role="alert">
          "The game that's saved in this browser can't be read. Reloading the page may help. If you play on, the game that you see here will take its place."
        </p>
      }
      <tabs.Panel id="screens">
        match @screen {
          :meadow => <div class="meadow"><Pasture/><Care pet={state.chosen_pet}/></div>
          :album => <Album on.wish={show_wish()}/>
          :map => <PathMap/>
          :guide => <Guide/>
        }
      </tabs.Panel>
    </main>
    if @is_helping { <Help on.close={@is_helping = false}/> }
    <dialog.ConfirmDialog/>
    <toasts.ToastList/>
  </div>
}

table icon_for(tab: Screen) -> icons.Drawing {
  :meadow => icons.paw_print
  :album  => icons.sticker
  :map    => icons.map
  :guide  => icons.book_open
}
