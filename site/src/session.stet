// The game that's being played. It's saved after every move, and is the same in every tab.
import storage
import extra/undo
import ./dialog_subject { dialog_subject }
import ./rules/forecast
import ./rules/game { Game, Move }
import ./rules/ranks { Rank }

var first_seed = new_seed()
var history = undo.History<Game>.new(max_steps: 50)

live saved = storage.slot("game", Game(@first_seed), on.outside_change: @history.clear())

pub live game = @saved.value
pub live catalog = @game.catalog()
pub live forecasts = forecast.shipments(@game.workshop, @game.day)
pub live can_undo = @history.can_undo()
pub live is_unreadable = @saved.is_unreadable

live promotion = dialog_subject<Rank>(rank => rank == @game.rank)
pub live is_celebrating = @promotion.shown is not none

fn new_seed() -> Int { Random.below(1_000_000) }

// A tab that was frozen hasn't heard what others saved. Reading that clears the history, so that
// Undo can't erase it.
fn newest_game() -> Game {
  @saved.read_again()
  @game
}

// Catches up with the other tabs, and says whether the game is still the one that was seen.
pub fn is_still(seen: Game) -> Bool { newest_game() == seen }

// A move is meant for the game that it was chosen in. If another tab has moved on from that, this
// only catches up, and returns false.
pub fn play_if_still(seen: Game, move: Move) -> Bool {
  if not is_still(seen) { return false }
  @saved.change(it => it.play(move))
  if @game != seen { @history.record(seen) }
  if @game.rank != seen.rank { @promotion.open(@game.rank) }
  true
}

// For a move that's chosen in the game that's showing, and that nothing else depends on.
pub fn play(move: Move) {
  showing = copy @game
  _ = play_if_still(showing, move)
}

pub fn stop_celebrating() { @promotion.close() }

pub fn take_back() {
  var earlier = newest_game()
  if @history.undo(edit earlier) { @saved.set(earlier) }
}

pub fn start_over() {
  before = newest_game()
  @history.record(before)
  @saved.set(Game(new_seed()))
}
