// What's saved, however this tab's moves are mixed with another's.
import json
import test_tabs { role }
import ./helpers { open, saved_game }
import ./rules/setup { game_after }

with test_tabs

// A tab that's frozen, or in the back/forward cache, doesn't hear what another saves.
type Step = next_day | undo | start_over | play_elsewhere(is_heard: Bool)

test "a move that was chosen in one game is never made in another" {
  tab = open(game_after([:accept(4)]))
  newer = game_after([:accept(4), :buy(:mold(:ring))])
  ways: List<List<Text>> = [
    ["Next day"],
    [helpers.take_teapots],
    ["Buy a drying rack $70"],
    ["Buy a cupboard $30"],
    ["Melon bodies", "Buy a copy $40"],
    ["Give up 4 Melon jars", role(:button, "Give up")],
  ]

  way = ways[each(0..ways.size)]
  for button in way[..way.size - 1] { tab.click(button) }
  tab.store(:local, "game", json.encode(newer), is_heard: false)
  tab.click(way[way.size - 1])
  expect saved_game(tab) == newer and helpers.day_and_cash(tab) == "1 $110"
}

test "Undo takes back just this tab's own steps, since another tab last played" (steps: [Step; 8]) {
  tab = open()
  var expected = game_after([])
  var own_steps = List<Game>()
  var is_behind = false
  for step in steps {
    match step {
      :next_day => {
        if not is_behind {
          own_steps.push(expected)
          expected.play(:next_day)
        }

        tab.press("n")
      }
      :undo => {
        if own_steps.pop() is some(earlier) { expected = earlier }
        tab.press("u")
      }
      :start_over => {
        own_steps.push(expected)
        helpers.start_over(tab)
        expected = Game(saved_game(tab).seed)
      }
      :play_elsewhere(is_heard) => {
        own_steps.clear()
        expected.play(:next_day)
        tab.store(:local, "game", json.encode(expected), is_heard: is_heard)
      }
    }

    is_behind = step == :play_elsewhere(false)
    expect saved_game(tab) == expected
  }
}
