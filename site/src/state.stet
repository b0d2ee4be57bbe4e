// The game that's being played, which is saved in the browser after every move.
import storage
import extra/undo
import widgets/toasts
import ./rules/game { Game, Move }
import ./rules/meadow { Refusal }
import ./rules/stickers { Sticker }

const most_undos = 100

// Undoing past another tab's move would erase it, so the history ends there.
live saved = storage.slot("menagerie", Game(), on.outside_change: @history.clear())

var history = undo.History<Game>.new(max_steps: most_undos)
var chosen_id = 0

pub live game = @saved.value
pub live meadow = @game.meadow
pub live journal = @game.journal
pub live stickers = @journal.stickers()
pub live is_save_unreadable = @saved.is_unreadable
pub live can_undo = @history.can_undo()

// There's always a pet to look at, even when the chosen one has just left.
pub live chosen_pet = @meadow.pet(@chosen_id) else @meadow.pets[0]

// A tab that's frozen in the background doesn't hear of other tabs' moves.
task catch_up {
  loop {
    await Window.wait_for(["visibilitychange", "pageshow"])
    @saved.read_again()
  }
}

pub fn choose_pet(id: Int) { @chosen_id = id }

// Makes a move that the player has just chosen, or else tells them why it can't be made.
pub fn play(move: Move) -> ignorable Bool { play_on(copy @game, move) }

// The same, for a move that was chosen while `seen` was showing. If another tab has changed the
// game since, the move could mean a different pet or a different baby, so it's refused.
pub fn play_on(seen: Game, move: Move) -> ignorable Bool {
  luck = Random.below(1_000_000_000)
  @saved.change(latest => {
    if latest != seen { fail Refusal.out_of_date }
    latest.play(move, luck)
  }) catch refusal {
    toasts.show(refusal.message)
    return false
  }

  if seen != @game { @history.record(seen) }
  announce_stickers(seen.journal.stickers())
  true
}

fn announce_stickers(had: [Sticker]) {
  titles = @stickers.filter(sticker => not had.has(sticker)).map(sticker => Text(sticker.title))
  if titles.is_empty() { return }
  noun = if titles.size == 1 { "sticker" } else { "stickers" }
  toasts.show("New {noun}: {titles.join(", ")}!", kind: :success)
}

// Makes a move that brings a new pet, and turns to look at it.
pub fn add_pet(move: Move) -> ignorable Bool {
  if not play(move) { return false }
  @chosen_id = @meadow.pets[@meadow.pets.size - 1].id
  true
}

pub fn undo_move() {
  // A tab that was frozen hasn't heard of the moves made meanwhile, and `set` would erase them.
  @saved.read_again()
  var restored = copy @game
  if @history.undo(edit restored) { @saved.set(restored) }
}

// This can be undone like any move, in case it was a mistake.
pub fn start_again() {
  @saved.read_again()
  @history.record(@game)
  @saved.set(Game())
}
