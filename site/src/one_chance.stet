// The proof that nobody loses a hope that they didn't put back, or gets a second chance to.
part of game

// Performs any action, and looks at what became of this player's hope. Nothing has to call this.
pub fn changes_a_hope_once_at_most(take game: Game, action: Action, player: Player) -> Bool {
  claim result

  before = copy game
  _ = game.perform(action)
  has_begun = before.has_drawn.first and before.has_drawn.second
  if has_begun and game.stage() == :drawing { return false }

  held = before.dealt.hopes.of(player)
  if game.dealt.hopes.of(player) == held {
    return game.put_back.of(player) == before.put_back.of(player)
  }

  action is :draw_another(_)
    and before.looking == player
    and not has_begun
    and before.put_back.of(player) is none
    and game.put_back.of(player) == held
}
