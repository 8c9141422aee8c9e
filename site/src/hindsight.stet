// The proof that each move stays with the hunch that its player held when making it.
part of game

// Performs any action, and looks at the choice or offer with this number. If that was made earlier,
// it and its hunch are as they were. If it's new, it's the one just made, with its maker's hunch.
// Nothing has to call this.
pub fn keeps_each_hunch_with_its_move(take game: Game, action: Action, number: Size) -> Bool {
  claim result

  before = copy game
  _ = game.perform(action)
  if game.story.move_count() < before.story.move_count() { return false }
  if number >= game.story.move_count() { return true }

  (made, hunch) = (moves.move_at(game.story, number), game.past_hunches[number])
  if number < before.story.move_count() {
    return made == moves.move_at(before.story, number) and hunch == before.past_hunches[number]
  }

  proof story.play_is_fair_and_never_stuck(before.story)
  is_as_played = match action {
    :choose(scene) => not made.is_offer and made.picked == [scene]
    :pass(offer) => made.is_offer and made.picked == [offer.left, offer.right]
    else => false
  }

  is_as_played
    and made.player == before.story.holder
    and made.turn == game.story.turns.size
    and made.options == before.story.options()
    and hunch == before.hunches.of(made.player)
}
