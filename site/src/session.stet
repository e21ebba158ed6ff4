// The game that's being played. It's saved after every move, and is the same in every tab.
import storage
import extra/undo
import ./dialog_subject { dialog_subject }
import ./rules/forecast
import ./rules/game { Game, Move }
import ./rules/ranks { Rank }

var first_seed = new_seed()
var history = undo.History<Game>.new(max_steps: 50)

live saved = storage.slot("game", Game(@first_seed), on.outside_change: @history.clear())

pub live game = @saved.value
pub live catalog = @game.catalog()
pub live forecasts = forecast.shipments(@game.workshop, @game.day)
pub live can_undo = @history.can_undo()
pub live is_unreadable = @saved.is_unreadable

live promotion = dialog_subject<Rank>(rank => rank == @game.rank)
pub live is_celebrating = @promotion.shown is not none

fn new_seed() -> Int { Random.below(1_000_000) }

// A tab that was frozen hasn't heard what others saved. Reading that clears the history, so that
// Undo can't erase it.
fn newest_game() -> Game {
  @saved.read_again()
  @game
}

pub fn is_still(seen: Game) -> Bool { newest_game() == seen }

// A move is meant for the game that's showing. If another tab has moved on, this only catches up.
pub fn play(move: Move) {
  before = copy @game
  if not is_still(before) { return }
  @saved.change(it => it.play(move))
  if @game != before { @history.record(before) }
  if @game.rank != before.rank { @promotion.open(@game.rank) }
}

pub fn stop_celebrating() { @promotion.close() }

pub fn take_back() {
  var earlier = newest_game()
  if @history.undo(edit earlier) { @saved.set(earlier) }
}

pub fn start_over() {
  before = newest_game()
  @history.record(before)
  @saved.set(Game(new_seed()))
}
