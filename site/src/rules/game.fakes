// Only this module can set a game's fields. Tests ask for them through setup.game_with.
pub fn with_books(
  game: Game,
  money: Int,
  renown: Int,
  rank: Rank,
  workshop: Workshop,
  offers: List<Order>,
) -> Game {
  Game { ..game, money, renown, rank, workshop, offers }
}
