// Only this module can set a workshop's fields. Tests ask for them through setup.game_with.
pub fn with_contents(workshop: Workshop, molds: List<Mold>, stock: Stock) -> Workshop {
  Workshop { ..workshop, molds, stock }
}
