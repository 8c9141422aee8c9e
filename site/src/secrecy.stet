// The proof that a game gives no hope away, even by a refusal or by how it moves on.
part of game

pub type Move = look(Player) | hide | choose(Scene) | pass(Offer) | guess(Hope) | turn_over

fn Game.make(edit self, move: Move) -> Bool {
  match move {
    :look(player) => @look(player)
    :hide => @hide()
    :choose(scene) => return @choose(scene)
    :pass(offer) => return @pass(offer)
    :guess(hope) => @guess(hope)
    :turn_over => @turn_over()
  }

  true
}

// Makes the same move in two games that differ only in their deals. They still differ only in their
// deals afterward, so this holds for any run of moves. Nothing has to call it.
pub fn hides_the_deal(take game: Game, other_deal: Deal, move: Move) -> Bool {
  claim result

  var twin = Game { ..game, dealt: other_deal }
  if game.make(move) != twin.make(move) { return false }
  if twin != Game { ..game, dealt: other_deal } or twin.stage() != game.stage() { return false }

  // The only things that may tell them apart are your own hope, and the reveal after turn six.
  may_see_difference =
    game.looking is some(player) and game.dealt.hopes.of(player) != other_deal.hopes.of(player)
  is_revealed = game.story.turns.size == 6 and game.is_turned_over
  (may_see_difference or twin.private_hope() == game.private_hope())
    and (is_revealed or twin.revealed_deal() == game.revealed_deal())
}
