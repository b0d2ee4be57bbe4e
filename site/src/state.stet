// The game that's being played, which is saved in the browser after every move.
import storage
import extra/undo
import widgets/toasts
import ./rules/game { Game, Move }
import ./rules/stickers { Sticker }

const most_undos = 100

// Only `:unsent` outlasts a browser that's killed. Undoing past another tab's move would erase it,
// so the history ends there.
live saved = storage.slot("menagerie", Game(), area: :unsent, on.outside_change: @history.clear())

// Older versions of the page saved the game here. It's never written or removed, and only stands in
// until the first move is saved.
live older = storage.slot("menagerie", Game())
live has_saved = @saved.found is not none or @saved.is_unreadable

var history = undo.History<Game>.new(max_steps: most_undos)
var chosen_id = 0

pub live game = if @has_saved { @saved.value } else { @older.value }
pub live meadow = @game.meadow
pub live journal = @game.journal
pub live stickers = @journal.stickers()
pub live is_save_unreadable = if @has_saved { @saved.is_unreadable } else { @older.is_unreadable }
pub live can_undo = @history.can_undo()

// There's always a pet to look at, even when the chosen one has just left.
pub live chosen_pet = @meadow.pet(@chosen_id) else @meadow.pets[0]

// A tab that's frozen in the background doesn't hear of other tabs' moves.
task catch_up {
  loop {
    await Window.wait_for(["visibilitychange", "pageshow"])
    read_again()
  }
}

fn read_again() {
  @saved.read_again()
  @older.read_again()
}

pub fn choose_pet(id: Int) { @chosen_id = id }

// Makes a move that the player has just chosen, or else tells them why it can't be made.
pub fn play(move: Move) -> ignorable Bool { play_on(copy @game, move) }

// The same, for a move that was chosen while `seen` was showing. If another tab has changed the
// game since, the move could mean a different pet or a different baby, so it's refused.
pub fn play_on(seen: Game, move: Move) -> ignorable Bool {
  read_again()
  var latest = copy @game
  if latest != seen {
    toasts.show("The game has changed in another tab. Take a look, and try again.")
    return false
  }

  latest.play(move, Random.below(1_000_000_000)) catch refusal {
    toasts.show(refusal.message)
    return false
  }

  @saved.set(latest)
  if seen != @game { @history.record(seen) }
  announce_stickers(seen.journal.stickers())
  true
}

fn announce_stickers(had: [Sticker]) {
  titles = @stickers.filter(sticker => not had.has(sticker)).map(sticker => Text(sticker.title))
  if titles.is_empty() { return }
  noun = if titles.size == 1 { "sticker" } else { "stickers" }
  toasts.show("New {noun}: {titles.join(", ")}!", kind: :success)
}

// Makes a move that brings a new pet, and turns to look at it.
pub fn add_pet(move: Move) -> ignorable Bool {
  if not play(move) { return false }
  @chosen_id = @meadow.pets[@meadow.pets.size - 1].id
  true
}

pub fn undo_move() {
  // A tab that was frozen hasn't heard of the moves made meanwhile, and `set` would erase them.
  read_again()
  var restored = copy @game
  if @history.undo(edit restored) { @saved.set(restored) }
}

// This can be undone like any move, in case it was a mistake.
pub fn start_again() {
  read_again()
  @history.record(@game)
  @saved.set(Game())
}
