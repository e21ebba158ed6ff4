// Only this module can set a mold's water and wear. Tests ask for them through setup.game_with.
pub fn with_state(mold: Mold, water: Size, wear: Size) -> Mold { Mold { ..mold, water, wear } }
